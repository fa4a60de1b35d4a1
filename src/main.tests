// Runs the real main on a simulated machine. The tests here are about the commands, their options
// and the exit codes. Those in end_to_end/ each have a subject, and share the helpers below.
import csv
import server/scenarios { CommandResult, run_command, start_command }
import ./withdrawal_list

// Runs a scene on a machine that has the files t.csv and v.csv.
fn with_files(titles: Str, volumes: Str, program: concurrent fn() -> u8, scene: fn()) {
  scenarios.run(program, autostart: false, files: [("t.csv", titles), ("v.csv", volumes)], scene)
}

// Runs a command, such as "plan -c 1", on a titles file and a volumes file.
pub fn run_on(titles: Str, volumes: Str, command: Str) -> CommandResult {
  var ran = CommandResult {}
  with_files(titles, volumes, main, () => { ran = run_command("{command} t.csv v.csv") })
  ran
}

// Both commands have to refuse these files, with just this message.
pub fn expect_refused(titles: Str, volumes: Str, message: Str) {
  for command in ["plan --copies 1", "compare"] {
    expect run_on(titles, volumes, command)
      == CommandResult { exit_code: 1, stderr: "runplan: {message}\n" }
  }
}

pub const header = "barcode,title,holdings,condition,width_mm\n"

pub const acta = "title,volumes,issues\nActa,v.1-3,no.1-4\n"
pub const botany = "title,volumes,issues\nBotany,v.1-9,no.1-12\n"

pub const botany_with_indexes = """
  title,volumes,issues
  Botany,v.1-10,no.1-12
  Botany,v.1-5,index
  Botany,v.6-10,index
  """

pub const botany_with_extras = """
  title,volumes,issues
  Botany,v.1-5,no.1-4
  Botany,v.3-4,suppl.1-2
  Botany,v.5,suppl.
  Botany,v.1-5,index
  Botany,v.3,index
  """

const three_bindings = """
  a,Acta,v.1,good,40
  b,Acta,v.1:no.3-v.2:no.2,excellent,1000.5
  c,Acta,"v.2:no.1-2,4",good,30
  d,Acta,v.3:no.1,fair,5
  e,Acta,v.1:no.1,poor,9
  """

test "plan prints the withdrawals, the space freed and the issues that nobody holds"
    with scenarios {
  expected = """
    Keeping 1 sound copy of each issue. Sound means good or better.

    Acta
      Withdraw e [v.1:no.1] poor, 9 mm
        covered by a [v.1] good
      Withdraw b [v.1:no.3-v.2:no.2] excellent, 1,000.5 mm
        covered by a [v.1] good
        covered by c [v.2:no.1-2, v.2:no.4] good
      Withdrawn: 2 of 5 volumes
      Shelf space freed: 1,009.5 mm of 1,084.5 mm
      Held by nobody: v.2:no.3, v.3:no.2-4 (4 issues)
      Short of sound copies: v.3:no.1 (1 issue)

    All titles
      Withdrawn: 2 of 5 volumes
      Shelf space freed: 1,009.5 mm of 1,084.5 mm
      Held by nobody: 4 issues
      Short of sound copies: 1 issue

    """
  rows = each(three_bindings, three_bindings.lines().reversed().join("\n"))
  expect run_on(acta, header + rows, "plan --copies 1") == CommandResult { stdout: expected }
}

test "plan keeps a marked book, or else the thinner, or else the less worn" with scenarios {
  titles = "title,volumes,issues\nActa,v.1-3,no.1-4\nAnnals,v.1,no.1-2\n"
  volumes = """
    barcode,title,branch,holdings,condition,width_mm,keep
    A1,Acta,East,v.1,good,40,
    A2,Acta,West,v.1,excellent,40,no
    B1,Acta,,v.2,excellent,40.1,
    B2,Acta,East,v.2,good,40,
    C1,Acta,East,v.3,good,30,
    C2,Acta,West,v.3,good,1000.5,YES
    """
  expected = """
    Keeping 1 sound copy of each issue. Sound means good or better.

    Acta
      Withdraw A1 (East) [v.1] good, 40 mm
        covered by A2 (West) [v.1] excellent
      Withdraw B1 [v.2] excellent, 40.1 mm
        covered by B2 (East) [v.2] good
      Withdraw C1 (East) [v.3] good, 30 mm
        covered by C2 (West) [v.3] good
      Withdrawn: 3 of 6 volumes
      Shelf space freed: 110.1 mm of 1,190.6 mm
      Held by nobody: none
      Short of sound copies: none

    Annals
      Withdrawn: 0 of 0 volumes
      Shelf space freed: 0 mm of 0 mm
      Held by nobody: v.1 (2 issues)
      Short of sound copies: none

    All titles
      Withdrawn: 3 of 6 volumes
      Shelf space freed: 110.1 mm of 1,190.6 mm
      Held by nobody: 2 issues
      Short of sound copies: 0 issues

    """
  expect run_on(titles, volumes, "plan --copies 1") == CommandResult { stdout: expected }
}

test "--csv prints the withdrawal list" with scenarios {
  expected = """
    title,barcode,branch,holdings,condition,width_mm,covered_by
    Acta,e,,v.1:no.1,poor,9.0,a
    Acta,b,,v.1:no.3-v.2:no.2,excellent,1000.5,a + c

    """
  ran = run_on(acta, header + three_bindings, "plan -c 1 --csv")
  expect ran.exit_code == 0 and ran.stderr == ""

  // The writer is free to add quotes, so this compares the cells.
  expect csv.rows(ran.stdout, ',') == csv.rows(expected, ',')
}

test "the options set the policy" with scenarios {
  volumes = header + three_bindings
  expect run_on(acta, volumes, "plan -c 2").stdout.contains("Withdrawn: 0 of 5")
  expect run_on(acta, volumes, "plan -c 1 --sound excellent").stdout.contains("Withdrawn: 0 of 5")
  expect run_on(acta, volumes, "plan -c 1 --sound fair").stdout.contains("copies: none")
  expect run_on(acta, volumes, "plan {each("", "-c 0", "-c 1 --sound ok")}").exit_code == 2
}

test "five copies are the thinnest five, and wear only settles a tie" with scenarios {
  titles = "title,volumes,issues\nWeekly,,no.1-52\n"
  rows = """
    W1,Weekly,no.1-52,fair,50
    W2,Weekly,no.1-52,good,50
    W3,Weekly,no.1-52,good,50
    W4,Weekly,no.1-52,good,50
    W5,Weekly,no.1-52,fair,51
    W6,Weekly,no.1-52,good,51
    W7,Weekly,no.1-52,excellent,51.1
    W8,Weekly,no.1-52,poor,20
    """
  expected = """
    title,barcode,branch,holdings,condition,width_mm,covered_by
    "Weekly","W5","","no.1-52","fair","51.0","W1 + W2 + W3 + W4 + W6"
    "Weekly","W7","","no.1-52","excellent","51.1","W1 + W2 + W3 + W4 + W6"
    "Weekly","W8","","no.1-52","poor","20.0","W1 + W2 + W3 + W4 + W6"

    """
  expect run_on(titles, header + rows, "plan --copies 5 --sound fair --csv")
    == CommandResult { stdout: expected }
}

test "--copies 0 is a wrong command line" with scenarios {
  ran = run_on(acta, header + "B1,Acta,v.1,good,40\nB2,Acta,v.1,good,45\n", "plan --copies 0")
  expect ran.exit_code == 2 and ran.stdout == "" and ran.stderr.contains("copies")
}

test "a barcode can't forge a line of the plan" with scenarios {
  rows = "a,Acta,v.1,good,9\n\"b\n  Withdraw a\",Acta,v.1,poor,9\n"
  printed = run_on(acta, header + rows, "plan -c 1").stdout
  expect printed.lines().count(line => line.starts_with("  Withdraw ")) == 1
}

test "a barcode or a branch can't put a formula in the CSV" with scenarios {
  titles = "title,volumes,issues\nActa,v.1,no.1-4\n"
  volumes = """
    barcode,title,branch,holdings,condition,width_mm
    A1,Acta,East,v.1,good,40
    =A2,Acta,@West,v.1,poor,45
    """
  expected = """
    title,barcode,branch,holdings,condition,width_mm,covered_by
    "Acta","'=A2","'@West","v.1","poor","45.0","A1"

    """
  expect run_on(titles, volumes, "plan --copies 1 --csv") == CommandResult { stdout: expected }
}

test "compare lists each pair that shares an issue, once" with scenarios {
  rows = """
    a,Acta,v.1,good,9
    b,Acta,v.1:no.1-4,poor,9
    c,Acta,v.1:no.4-v.2:no.3,good,9
    d,Acta,v.2:no.1-2,good,9
    e,Acta,v.2,good,9
    f,Acta,v.3,good,9
    """
  expected = """
    title,volume,relation,other,shared,volume_issues,other_issues
    Acta,a,same,b,4,4,4
    Acta,a,overlaps,c,1,4,4
    Acta,b,overlaps,c,1,4,4
    Acta,c,contains,d,2,4,2
    Acta,c,overlaps,e,3,4,4
    Acta,d,within,e,2,2,4

    """
  expect run_on(acta, header + rows, "compare") == CommandResult { stdout: expected }
}

test "titles are printed in their order, whichever is finished first" with scenarios {
  var titles = "title,volumes,issues\n", rows = header + "", order = List<Text>()
  for title in 0..6 {
    titles.add("T{title},v.1,no.1-4\n")
    for number in 0..if title == 4 { 9 } else { 2 } {
      rows.add("b{title}.{number},T{title},v.1,good,9\n")
    }

    order.push("T{title}")
  }

  rows.add("\n".repeat(small_file))  // A small file would be left to one core.
  printed = run_on(titles, rows, each("compare", "plan -c 1 --csv", "plan -c 1")).stdout
  var names =
    printed.lines().filter(line => line.starts_with("T")).map(line => "{line.first_bytes(2)}")
  names.dedup()
  expect names == order
}

test "a missing file or a wrong command line exits with 2" with scenarios {
  with_files(acta, header, main, () => {
    expect run_command("compare t.csv x")
      == CommandResult { exit_code: 2, stderr: "runplan: \"x\": no such file or folder\n" }
    expect run_command("compare t.csv").exit_code == 2
    expect run_command("--help").stdout.contains("usage")
  })
}

test "a reader that goes away ends the tool with 141" with scenarios {
  with_files(acta, header, main, () => {
    process = start_command("compare t.csv v.csv")
    process.close_output()
    expect process.wait_for_exit(1m) == 141
  })
}

// It withdraws every volume but the last, and names that as the cover.
fn careless_plan(title: Title, _policy: Policy) -> Decisions {
  var decided = Decisions {}
  for _ in 1..title.volumes.size { decided.withdraw([title.volumes.size - 1]) }
  decided.keep()
  decided
}

fn careless_main() -> u8 { run_with(careless_plan) }

test "a planner's mistake is left out and reported, and every title is still printed"
    with scenarios {
  titles = acta + "Annals,v.1,no.1-4\n"
  rows = header
    + "a,Acta,v.1,good,9\nb,Acta,v.2,good,9\nc,Acta,v.2,good,9\n"
    + "d,Annals,v.1,good,9\ne,Annals,v.1,good,9\n"
  with_files(titles, rows, careless_main, () => {
    stderr = "runplan: Acta: a bug in the planner kept volumes that might have gone\n"
    stdout = withdrawal_list.header + "Acta,b,,v.2,good,9.0,c\nAnnals,d,,v.1,good,9.0,e\n"
    expect run_command("plan t.csv v.csv -c 1 --csv")
      == CommandResult { exit_code: 4, stdout, stderr }

    ran = run_command("plan t.csv v.csv -c 1")
    expect ran.exit_code == 4 and ran.stderr == stderr
    expect ran.stdout.contains("All titles\n  Withdrawn: 2 of 5 volumes\n")
  })
}
