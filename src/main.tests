// These tests run the real main on a simulated machine.
import server/scenarios { CommandResult, run_command, start_command }

const acta = "title,volumes,issues\nActa,v.1-3,no.1-4\n"
const header = "barcode,title,holdings,condition,width_mm\n"

// Runs a test's commands on a machine that has the files `titles` and `volumes`.
fn with_volumes(rows: Str, scene: fn()) {
  scenarios.run(
    main,
    autostart: false,
    files: [("titles", acta), ("volumes", header + rows)],
    scene,
  )
}

test "compare lists each pair that shares an issue, once" with scenarios {
  rows = """
    a,Acta,v.1,good,9
    b,Acta,v.1:no.1-4,poor,9
    c,Acta,v.1:no.4-v.2:no.3,good,9
    d,Acta,v.2:no.1-2,good,9
    e,Acta,v.2,good,9
    f,Acta,v.3,good,9
    """
  expected = """
    title,volume,relation,other,shared,volume_issues,other_issues
    Acta,a,same,b,4,4,4
    Acta,a,overlaps,c,1,4,4
    Acta,b,overlaps,c,1,4,4
    Acta,c,contains,d,2,4,2
    Acta,c,overlaps,e,3,4,4
    Acta,d,within,e,2,2,4

    """
  with_volumes(rows, () => {
    expect run_command("compare titles volumes") == CommandResult { stdout: expected }
  })
}

test "bad records are all reported, and nothing is printed" with scenarios {
  expected = """
    runplan: volumes:2: holdings: v.9 isn't among the title's published issues
    runplan: volumes:4: barcode: b is already on line 3

    """
  with_volumes("a,Acta,v.9,good,9\nb,Acta,v.1,good,9\nb,Acta,v.1,good,9\n", () => {
    expect run_command("compare titles volumes") == CommandResult { exit_code: 1, stderr: expected }
  })
}

test "a missing file or a wrong command line exits with 2" with scenarios {
  with_volumes("", () => {
    expect run_command("compare titles x")
      == CommandResult { exit_code: 2, stderr: "runplan: \"x\": no such file or folder\n" }
    expect run_command("compare titles").exit_code == 2
    expect run_command("--help").stdout.contains("usage")
  })
}

test "a reader that goes away ends the tool with 141" with scenarios {
  with_volumes("", () => {
    process = start_command("compare titles volumes")
    process.close_output()
    expect process.wait_for_exit(1m) == 141
  })
}
