// These tests run the real main on a simulated machine.
import csv
import random
import server/scenarios { CommandResult, run_command, start_command }
import ./withdrawal_list

const acta = "title,volumes,issues\nActa,v.1-3,no.1-4\n"
const header = "barcode,title,holdings,condition,width_mm\n"

// Runs a scene on a machine that has the files t.csv and v.csv.
fn with_files(titles: Str, volumes: Str, program: concurrent fn() -> u8, scene: fn()) {
  scenarios.run(program, autostart: false, files: [("t.csv", titles), ("v.csv", volumes)], scene)
}

// Runs a command, such as "plan -c 1", on a titles file and a volumes file.
fn run_on(titles: Str, volumes: Str, command: Str) -> CommandResult {
  var ran = CommandResult {}
  with_files(titles, volumes, main, () => { ran = run_command("{command} t.csv v.csv") })
  ran
}

// Both commands have to refuse these files, with just this message.
fn expect_refused(titles: Str, volumes: Str, message: Str) {
  for command in ["plan --copies 1", "compare"] {
    expect run_on(titles, volumes, command)
      == CommandResult { exit_code: 1, stderr: "runplan: {message}\n" }
  }
}

const three_bindings = """
  a,Acta,v.1,good,40
  b,Acta,v.1:no.3-v.2:no.2,excellent,1000.5
  c,Acta,"v.2:no.1-2,4",good,30
  d,Acta,v.3:no.1,fair,5
  e,Acta,v.1:no.1,poor,9
  """

test "plan prints the withdrawals, the space freed and the issues that nobody holds"
    with scenarios {
  expected = """
    Keeping 1 sound copy of each issue. Sound means good or better.

    Acta
      Withdraw e [v.1:no.1] poor, 9 mm
        covered by a [v.1] good
      Withdraw b [v.1:no.3-v.2:no.2] excellent, 1,000.5 mm
        covered by a [v.1] good
        covered by c [v.2:no.1-2, v.2:no.4] good
      Withdrawn: 2 of 5 volumes
      Shelf space freed: 1,009.5 mm of 1,084.5 mm
      Held by nobody: v.2:no.3, v.3:no.2-4 (4 issues)
      Short of sound copies: v.3:no.1 (1 issue)

    All titles
      Withdrawn: 2 of 5 volumes
      Shelf space freed: 1,009.5 mm of 1,084.5 mm
      Held by nobody: 4 issues
      Short of sound copies: 1 issue

    """
  rows = each(three_bindings, three_bindings.lines().reversed().join("\n"))
  expect run_on(acta, header + rows, "plan --copies 1") == CommandResult { stdout: expected }
}

test "--csv prints the withdrawal list" with scenarios {
  expected = """
    title,barcode,branch,holdings,condition,width_mm,covered_by
    Acta,e,,v.1:no.1,poor,9.0,a
    Acta,b,,v.1:no.3-v.2:no.2,excellent,1000.5,a + c

    """
  ran = run_on(acta, header + three_bindings, "plan -c 1 --csv")
  expect ran.exit_code == 0 and ran.stderr == ""

  // The writer is free to add quotes, so this compares the cells.
  expect csv.rows(ran.stdout, ',') == csv.rows(expected, ',')
}

test "the options set the policy" with scenarios {
  volumes = header + three_bindings
  expect run_on(acta, volumes, "plan -c 2").stdout.contains("Withdrawn: 0 of 5")
  expect run_on(acta, volumes, "plan -c 1 --sound excellent").stdout.contains("Withdrawn: 0 of 5")
  expect run_on(acta, volumes, "plan -c 1 --sound fair").stdout.contains("copies: none")
  expect run_on(acta, volumes, "plan {each("", "-c 0", "-c 1 --sound ok")}").exit_code == 2
}

test "a barcode can't forge a line of the plan" with scenarios {
  rows = "a,Acta,v.1,good,9\n\"b\n  Withdraw a\",Acta,v.1,poor,9\n"
  printed = run_on(acta, header + rows, "plan -c 1").stdout
  expect printed.lines().count(line => line.starts_with("  Withdraw ")) == 1
}

test "compare lists each pair that shares an issue, once" with scenarios {
  rows = """
    a,Acta,v.1,good,9
    b,Acta,v.1:no.1-4,poor,9
    c,Acta,v.1:no.4-v.2:no.3,good,9
    d,Acta,v.2:no.1-2,good,9
    e,Acta,v.2,good,9
    f,Acta,v.3,good,9
    """
  expected = """
    title,volume,relation,other,shared,volume_issues,other_issues
    Acta,a,same,b,4,4,4
    Acta,a,overlaps,c,1,4,4
    Acta,b,overlaps,c,1,4,4
    Acta,c,contains,d,2,4,2
    Acta,c,overlaps,e,3,4,4
    Acta,d,within,e,2,2,4

    """
  expect run_on(acta, header + rows, "compare") == CommandResult { stdout: expected }
}

test "titles are printed in their order, whichever is finished first" with scenarios {
  var titles = "title,volumes,issues\n", rows = header + "", order = List<Text>()
  for title in 0..6 {
    titles.add("T{title},v.1,no.1-4\n")
    for number in 0..if title == 4 { 9 } else { 2 } {
      rows.add("b{title}.{number},T{title},v.1,good,9\n")
    }

    order.push("T{title}")
  }

  rows.add("\n".repeat(small_file))  // A small file would be left to one core.
  printed = run_on(titles, rows, each("compare", "plan -c 1 --csv", "plan -c 1")).stdout
  var names =
    printed.lines().filter(line => line.starts_with("T")).map(line => "{line.first_bytes(2)}")
  names.dedup()
  expect names == order
}

test "bad records are all reported, and nothing is printed" with scenarios {
  rows = "a,Acta,v.9,good,9\nb,Acta,v.1,good,9\nb,Acta,v.1,good,9\n"
  expected = """
    runplan: v.csv:2: holdings: v.9 isn't among the title's published issues
    runplan: v.csv:4: barcode: b is already on line 3

    """
  expect run_on(acta, header + rows, each("compare", "plan -c 1"))
    == CommandResult { exit_code: 1, stderr: expected }
}

const botany = "title,volumes,issues\nBotany,v.1-9,no.1-12\n"

test "ditto marks don't give one volume the holdings of the next" with scenarios {
  volumes = """
    barcode,title,branch,holdings,condition,width_mm
    B1,Botany,East,v.1,good,40
    B2,Botany,",v.2,good,40
    B3,Botany,",v.3,good,40
    B4,Botany,West,v.3,good,35

    """
  message = "v.csv:3: this quote looks like a ditto mark, so write out what each such mark stands "
    + "for, or else don't begin a cell of several lines with a separator or a line break"
  expect_refused(botany, volumes, message)
}

test "a range can't pass over a volume that the titles file skips" with scenarios {
  titles = "title,volumes,issues\nBotany,v.1-5,no.1-12\nBotany,v.7-9,no.1-12\n"
  holdings = each("v.5-7", "v.5:no.7-v.7:no.2", "v.5/7")
  rows = "B1,Botany,{holdings},good,120\nB2,Botany,v.5,good,40\nB3,Botany,v.7,good,40\n"
  message = "v.csv:2: holdings: it passes over v.6, which the titles file skips, so list v.6 there "
    + "if it was published, or else break the statement there with a comma"
  expect_refused(titles, header + rows, message)
}

test "a slash can't join more than four issues or volumes, in either file" with scenarios {
  leaflets = "title,volumes,issues\nLeaflets,,no.1-120\n"
  (titles, rows, place, first, last) = each(
    (
      leaflets,
      "B1,Leaflets,no.3/90,good,5\nB2,Leaflets,no.1-24,good,40\n",
      "v.csv:2: holdings",
      3,
      90,
    ),
    (
      botany,
      "B1,Botany,v.3:no.1/4,good,15\nB2,Botany,v.3:no.1/5,good,20\n",
      "v.csv:3: holdings",
      1,
      5,
    ),
    (botany, "B1,Botany,v.3/90,good,15\n", "v.csv:2: holdings", 3, 90),
    (botany.replace("v.1-9", "v.1/9"), "", "t.csv:2: volumes", 1, 9),
    (botany.replace("no.1-12", "no.1/12"), "", "t.csv:2: issues", 1, 12),
  )

  message = "{place}: {first}/{last} joins more than 4 issues or volumes, so use a hyphen if the "
    + "whole run is meant, as in {first}-{last}"
  expect_refused(titles, header + rows, message)
}

test "a mark to keep under another heading isn't ignored" with scenarios {
  volumes = """
    barcode,title,holdings,condition,width_mm,Keep?
    B1,Botany,v.1,good,40,
    B2,Botany,v.1,good,45,yes
    """
  message = "v.csv:1: marks under Keep? would be ignored, so name that column keep, or add a keep "
    + "column if it means something else"
  expect_refused(botany, volumes, message)
}

test "a barcode that has lost its zeros isn't another copy" with scenarios {
  rows = "0012345,Botany,v.1,good,40\n12345,Botany,v.1,good,40\n"
  expect_refused(botany, header + rows, "v.csv:3: barcode: 12345 is already on line 2")
}

const botany_with_indexes = """
  title,volumes,issues
  Botany,v.1-10,no.1-12
  Botany,v.1-5,index
  Botany,v.6-10,index
  """

test "two indexes in one book aren't taken for an index and five volumes" with scenarios {
  rows = """
    B1,Botany,v.6,good,45
    B2,Botany,"index v.1-5, v.6-10",good,20
    B3,Botany,v.7,good,45
    """
  message = "v.csv:3: holdings: what follows an index could be another, so write index before "
    + "each one, as in index v.1-5, index v.6-10, and put any ordinary issues first"
  expect_refused(botany_with_indexes, header + rows, message)
}

test "a bare number that goes backwards doesn't cover earlier issues" with scenarios {
  titles = botany + "Leaflets,,no.1-7100\n"
  (cells, number, end) = each(
    (`Botany,"v.3, 1-6 (1990)"`, "1", "v.3"),
    (`Botany,"v.1:no.7-12, 2-5 (1991-1994)"`, "2", "v.1:no.12"),
    (`Leaflets,"no.7,001-52"`, "001", "no.7"),
  )

  rows = "B1,Botany,v.1,good,45\nB2,Botany,v.2,good,45\nB3,{cells},good,20\n"
  message = "v.csv:4: holdings: {number} doesn't come after {end}, so write v. or no. to say what "
    + "it is, as in v.5, v.3 or v.3:no.1-6"
  expect_refused(titles, header + rows, message)
}

test "a ditto mark that a spreadsheet saved isn't the name of a journal" with scenarios {
  mark = `""""`
  titles = "title,volumes,issues\nBotany,v.1-3,no.1-12\n{mark},v.4-5,no.1-4\nGeology,v.1-9,no.1-4\n"
  rows = """
    B1,Botany,v.3,good,40
    B2,{mark},v.4,good,30
    G1,Geology,v.3,good,40
    G2,{mark},v.4,good,35
    """
  message = "t.csv:3: title: it looks like a ditto mark, so write out what it stands for"
  expect_refused(titles, header + rows, message)
}

test "a barcode that a spreadsheet rewrote isn't another copy" with scenarios {
  again = each("39015012345678.0", "3.90150E+13", "'39015012345678")
  rows = "39015012345678,Botany,v.3,good,40\n{again},Botany,v.3,good,40\n"
  message = "v.csv:3: barcode: {again} looks like a number that a spreadsheet rewrote, so import "
    + "barcodes as text, and copy this one from its label"
  expect_refused(botany, header + rows, message)
}

test "records that only resemble the refused ones are read" with scenarios {
  volumes = """
    barcode,title,holdings,condition,width_mm,keep,keep_reason
    A012,Botany,v.1,good,40,yes,"index bound in,
    and signed"
    A12,Botany,v.1:no.1/4,good,15,,
    A-12,Botany,v.5 (2005/06),good,45,,
    000,Botany,v.5,good,40,,
    0070,Botany,v.5:no.9/10,good,8,,
    007,Botany,v.6,good,40,,
    """
  expected = """
    title,barcode,branch,holdings,condition,width_mm,covered_by
    Botany,A12,,v.1:no.1-4,good,15.0,A012
    Botany,A-12,,v.5,good,45.0,000
    Botany,0070,,v.5:no.9-10,good,8.0,000

    """
  expect run_on(botany, volumes, "plan --copies 1 --csv") == CommandResult { stdout: expected }
}

test "so are statements and barcodes that only resemble the refused ones" with scenarios {
  mark = `""""`
  volumes = """
    barcode,title,holdings,condition,width_mm,note
    K1,Botany,"v.3, 5-6",good,120,signed
    K2,Botany,"index v.1-5, index v.6-10",good,20,{mark}
    3901.5,Botany,"v.5, v.3",fair,80,
    12E4,Botany,"v.3:no.2-3,5,9-10",fair,15,
    1990.10,Botany,"v.5:1-4, 3:5-6",fair,20,
    A1.0,Botany,"index v.1-5, v.6-10 index",fair,22,
    B7,Botany,"v.6, index v.6-10",fair,50,
    """
  expected = """
    title,barcode,branch,holdings,condition,width_mm,covered_by
    Botany,3901.5,,"v.3, v.5",fair,80.0,K1
    Botany,12E4,,"v.3:no.2-3, v.3:no.5, v.3:no.9-10",fair,15.0,K1
    Botany,1990.10,,"v.3:no.5-6, v.5:no.1-4",fair,20.0,K1
    Botany,A1.0,,"v.1-5 index, v.6-10 index",fair,22.0,K2
    "Botany","B7","","v.6, v.6-10 index","fair","50.0","K1 + K2"

    """
  expect run_on(botany_with_indexes, volumes, "plan --copies 1 --csv")
    == CommandResult { stdout: expected }
}

test "printed statements break at a volume that the titles file skips" with scenarios {
  titles = """
    title,volumes,issues
    Botany,v.1-5,no.1-12
    Botany,v.7-9,no.1-12
    Zoology,v.1-2,no.1-4
    Zoology,v.4-5,no.1-4
    Zoology,v.8,no.1-4
    """
  rows = """
    B1,Botany,"v.5, v.7",good,120
    B2,Botany,v.5,good,40
    B3,Botany,v.7,good,40
    B4,Botany,"v.5:no.7-12, v.7:no.1-2",good,30
    Z1,Zoology,v.5,poor,20
    Z2,Zoology,v.8:no.1-3,fair,15
    """
  expected = """
    Keeping 1 sound copy of each issue. Sound means good or better.

    Botany
      Withdraw B1 [v.5, v.7] good, 120 mm
        covered by B2 [v.5] good
        covered by B3 [v.7] good
      Withdraw B4 [v.5:no.7-12, v.7:no.1-2] good, 30 mm
        covered by B2 [v.5] good
        covered by B3 [v.7] good
      Withdrawn: 2 of 4 volumes
      Shelf space freed: 150 mm of 230 mm
      Held by nobody: v.1-4, v.8-9 (72 issues)
      Short of sound copies: none

    Zoology
      Withdrawn: 0 of 2 volumes
      Shelf space freed: 0 mm of 35 mm
      Held by nobody: v.1-2, v.4, v.8:no.4 (13 issues)
      Short of sound copies: v.5, v.8:no.1-3 (7 issues)

    All titles
      Withdrawn: 2 of 6 volumes
      Shelf space freed: 150 mm of 265 mm
      Held by nobody: 85 issues
      Short of sound copies: 7 issues

    """
  expect run_on(titles, header + rows, "plan --copies 1") == CommandResult { stdout: expected }
}

test "a book doesn't cover an issue that it lacks" with scenarios {
  rows = "a,Acta,v.1 (lacks no.2),good,9\nb,Acta,v.1:no.2-3,poor,9\nc,Acta,v.1:no.3,poor,9\n"
  expect run_on(acta, header + rows, "plan -c 1 --csv")
    == CommandResult { stdout: withdrawal_list.header + "Acta,c,,v.1:no.3,poor,9.0,a\n" }
}

test "a range of several volumes has to say which one lacks an issue" with scenarios {
  rows = "B1,Botany,v.3-4 (lacks v.4:no.2),good,70\nB2,Botany,v.3-4 (lacks no.2),good,70\n"
  message = "v.csv:3: holdings: say which volume lacks it, as in v.3-5 (lacks v.4:no.2), or else "
    + "break the range with a comma"
  expect_refused(botany, header + rows, message)
}

test "a supplement needs a volume that has ordinary issues" with scenarios {
  titles = "title,volumes,issues\nBotany,v.1-5,no.1-4\nBotany,v.3,suppl.1\nBotany,v.5-6,suppl.1\n"
  message = "t.csv:4: Botany: v.6 has an extra but no ordinary issues, so give it a row of those"
  expect_refused(titles, header + "B1,Botany,v.1,good,40\n", message)
}

const botany_with_extras = """
  title,volumes,issues
  Botany,v.1-5,no.1-4
  Botany,v.3-4,suppl.1-2
  Botany,v.5,suppl.
  Botany,v.1-5,index
  Botany,v.3,index
  """

test "extras that no book names are held by nobody" with scenarios {
  rows = "B1,Botany,v.2-5,good,80\nB2,Botany,v.3-4,poor,40\n"
  expected = """
    Keeping 1 sound copy of each issue. Sound means good or better.

    Botany
      Withdraw B2 [v.3-4] poor, 40 mm
        covered by B1 [v.2-5] good
      Withdrawn: 1 of 2 volumes
      Shelf space freed: 40 mm of 120 mm
      Held by nobody: v.1, v.3:suppl.1-2, v.3 index, v.4:suppl.1-2, v.5:suppl.1, v.1-5 index (11 issues)
      Short of sound copies: none

    All titles
      Withdrawn: 1 of 2 volumes
      Shelf space freed: 40 mm of 120 mm
      Held by nobody: 11 issues
      Short of sound copies: 0 issues

    """
  expect run_on(botany_with_extras, header + rows, "plan -c 1")
    == CommandResult { stdout: expected }
}

test "a book with the only copy of a supplement stays, and covers other copies of its issues"
    with scenarios {
  rows = """
    B1,Botany,v.3 (1990) + suppl.1,good,50
    B2,Botany,v.3,excellent,40
    B3,Botany,v.3 suppl.1,poor,8
    B4,Botany,index v.1-5,good,20
    B5,Botany,v.3 index,fair,5
    B6,Botany,v.5 suppl.,good,6
    """
  expected = """
    Keeping 1 sound copy of each issue. Sound means good or better.

    Botany
      Withdraw B2 [v.3] excellent, 40 mm
        covered by B1 [v.3, v.3:suppl.1] good
      Withdraw B3 [v.3:suppl.1] poor, 8 mm
        covered by B1 [v.3, v.3:suppl.1] good
      Withdrawn: 2 of 6 volumes
      Shelf space freed: 48 mm of 129 mm
      Held by nobody: v.1-2, v.4-5, v.3:suppl.2, v.4:suppl.1-2 (19 issues)
      Short of sound copies: v.3 index (1 issue)

    All titles
      Withdrawn: 2 of 6 volumes
      Shelf space freed: 48 mm of 129 mm
      Held by nobody: 19 issues
      Short of sound copies: 1 issue

    """
  expect run_on(botany_with_extras, header + rows, "plan --copies 1")
    == CommandResult { stdout: expected }
}

test "books that lack issues cover and are covered by just what they have" with scenarios {
  rows = """
    L1,Botany,v.1 (1988) (lacks no.2),good,30
    L2,Botany,v.1:no.2,good,5
    L3,Botany,v.1,good,45
    L4,Botany,v.2-4 (1989-91) (lacks v.3:no.2-3),good,100
    L5,Botany,v.2-4 (1989-91),good,120
    L6,Botany,v.3:suppl.1-2,good,9
    """
  expected = """
    title,barcode,branch,holdings,condition,width_mm,covered_by
    "Botany","L3","","v.1","good","45.0","L1 + L2"
    Botany,L4,,"v.2:no.1-v.3:no.1, v.3:no.4-v.4:no.4",good,100.0,L5

    """
  expect run_on(botany_with_extras, header + rows, "plan --copies 1 --csv")
    == CommandResult { stdout: expected }
}

test "compare counts each extra as one issue" with scenarios {
  rows = """
    C1,Botany,v.3,good,40
    C2,Botany,v.3 & index,good,44
    C3,Botany,v.3 index,good,5
    C4,Botany,v.1-5 index,good,20
    C5,Botany,v.3:suppl.1-2,good,9
    C6,Botany,"v.3:suppl.2, v.4:suppl.1-2",good,12
    """
  expected = """
    title,volume,relation,other,shared,volume_issues,other_issues
    Botany,C1,within,C2,4,4,5
    Botany,C2,contains,C3,1,5,1
    Botany,C5,overlaps,C6,1,2,3

    """
  expect run_on(botany_with_extras, header + rows, "compare") == CommandResult { stdout: expected }
}

test "an extra is kept in as many copies as any issue" with scenarios {
  titles = """
    title,volumes,issues
    Zoology,v.1-5,index
    Zoology,v.4,suppl.1-3
    Zoology,v.1-2,no.1-4
    Zoology,v.4-5,no.1-4
    """
  rows = """
    Z1,Zoology,v.1-5 index,good,10
    Z2,Zoology,Index v.1-5,good,11
    Z3,Zoology,V.1-5 INDEX (1999),good,12
    Z4,Zoology,v.4 + suppl.1-2,good,50
    Z5,Zoology,"v.4:suppl.1-2, v.4",good,51
    Z6,Zoology,"v.4:suppl.2, v.4:no.1-2, v.4 Suppl 1",fair,20
    Z7,Zoology,v.4:suppl.2-3,good,9
    Z8,Zoology,v.4:suppl.3,poor,3
    """
  expected = """
    title,barcode,branch,holdings,condition,width_mm,covered_by
    "Zoology","Z6","","v.4:no.1-2, v.4:suppl.1-2","fair","20.0","Z4 + Z5"
    "Zoology","Z3","","v.1-5 index","good","12.0","Z1 + Z2"

    """
  expect run_on(titles, header + rows, "plan --copies 2 --csv")
    == CommandResult { stdout: expected }
}

// A long run, as each of 12 branches bound it. Every fifth issue has the name `fifth`.
fn long_run(fifth: Str) -> Text {
  var rng = random.new(1), rows = ""
  for branch in 0..12 {
    size = [5, 5, 10, 15][rng.below(4)]
    for first in 0..300 by size {
      var names = List<Text>()
      for issue in first..first + size {
        if issue > first and rng.below(12) == 0 { continue }
        names.push("v.{issue / 5 + 1}:{if issue % 5 == 4 { fifth } else { "no.{issue % 5 + 1}" }}")
      }

      width = 5 + 3 * names.size + rng.below(5)
      rows.add("b{branch}.{first},Acta,\"{names.join(", ")}\",good,{width}\n")
    }
  }

  rows
}

test "a long run with supplements bound in gets the plan that it would if they were issues"
    with scenarios {
  set_time_limit(120s)
  copies = each(1, 2)
  lists = [("no.1-5", "no.5"), ("no.1-4\nActa,v.1-60,suppl.", "suppl.1")].map(((issues, fifth)) => {
    titles = "title,volumes,issues\nActa,v.1-60,{issues}\n"
    ran = run_on(titles, header + long_run(fifth), "plan -c {copies} --csv")
    csv.rows(ran.stdout, ',').map(row => "{row[1]}: {row[6]}")
  })

  expect lists[0].size > 100 and lists[0] == lists[1]
}

// Plans a weekly whose issues have only numbers, and returns the barcodes of the books that stay.
fn kept_of_weekly(issues: Int, rows: Str, copies: Int) -> Text {
  titles = "title,volumes,issues\nWeekly,,no.1-{issues}\n"
  ran = run_on(titles, header + rows, "plan --copies {copies} --csv")
  expect ran.exit_code == 0

  withdrawn = csv.rows(ran.stdout, ',').map(row => row[1])
  barcodes = rows.lines().map(row => "{row.cut(',').0}")
  barcodes.filter(barcode => not withdrawn.has(barcode)).join(" ")
}

const two_whole_runs = """
  B0-1,Weekly,no.1-26,good,31
  B0-27,Weekly,no.27-52,good,31
  B0-53,Weekly,no.53-78,good,31
  B1-1,Weekly,no.1-52,good,57
  B1-53,Weekly,no.53-78,good,31
  B2-1,Weekly,no.1-4;6-7;9-10;12-29;31-37;39-40;42-49;52;55-59;61-64;66-76;78,good,70
  B3-1,Weekly,no.1-3;5-11;13-18;20-22;24-26,good,27
  B3-27,Weekly,no.27-40;42-46;49-52,good,28
  B3-53,Weekly,no.53-56;58-59;61-70;73-75;77-78,good,26
  B4-1,Weekly,no.2-10;12-17;19-28;30-37;39-42;44-46;48-50;52,good,49
  B4-53,Weekly,no.53-54;56-78,good,30
  B5-1,Weekly,no.1-4;6-7;9-12;14-23;25-56;58-63;65-67;70;72-73;75-78,good,73
  B6-1,Weekly,no.1-12;14;16-26,good,29
  B6-27,Weekly,no.27-31;33-35;37-49;51-52,good,28
  B6-53,Weekly,no.53-58;60-70;72-78,good,29
  B7-1,Weekly,no.2-5;7-25;27-32;34;36-39;41-52,good,51
  B7-53,Weekly,no.54-55;58-62;64-66;68-76;78,good,25
  B8-1,Weekly,no.1-13;15-22;24-30;32;34-60;62-64;66-74;76-77,good,75
  B9-1,Weekly,no.1-4;6-26,good,30
  B9-27,Weekly,no.28-31;33-36;38-42;44-45;47;49-52,good,25
  B9-53,Weekly,no.53-67;69-78,good,30
  B10-1,Weekly,no.1-3;6-16;18-27;29-45;47-52,good,52
  B10-53,Weekly,no.53-55;57;60;62-64;66-75;77,good,24
  B11-1,Weekly,no.1-10;12-23;25-47;49-61;65-66;68-77,good,75
  B12-1,Weekly,no.2-8;10-11;13-14;16-26,good,27
  B12-27,Weekly,no.27-28;30-52,good,30
  B12-53,Weekly,no.53-57;59-74;76-78,good,29
  B13-1,Weekly,no.1-7;9-16;18-20;22-25;27-39;41-45;49-51,good,48
  B13-53,Weekly,no.53-59;62-64;66-68;70;73-78,good,25
  B14-1,Weekly,no.2-13;15-16;18-24;26-38;40;42-51;53-59;61-78,good,75
  B15-1,Weekly,no.1;3-12;14-21;23-26,good,28
  B15-27,Weekly,no.27-28;30-37;40;42-52,good,27
  B15-53,Weekly,no.53-69;71-75;77-78,good,29
  B16-1,Weekly,no.1-17;19-29;31-33;35-43;45-50;52,good,52
  B16-53,Weekly,no.53-63;65;67-78,good,29
  B17-1,Weekly,no.1-6;8-16;18-37;39-43;45-50;52;54-57;60-78,good,75
  B18-1,Weekly,no.1-2;4-11;13-26,good,29
  B18-27,Weekly,no.27-28;30-32;35-43;46-52,good,26
  B18-53,Weekly,no.53-73;75-78,good,30
  B19-1,Weekly,no.1-12;14-17;19-23;26-48;50-52,good,52
  B19-53,Weekly,no.53-57;59-68;70-78,good,29
  """

test "books that lack issues don't crowd out two whole runs that take less shelf" with scenarios {
  expect kept_of_weekly(78, two_whole_runs, 2) == "B0-1 B0-27 B0-53 B1-1 B1-53"
}

const one_thin_run = """
  B0-1,Weekly,no.1-24,good,30
  B0-25,Weekly,no.25-48,good,32
  B1-1,Weekly,no.1-29,good,95
  B1-30,Weekly,no.30-48,good,62
  B2-1,Weekly,no.1-31,good,99
  B2-32,Weekly,no.32-48,good,57
  B3-1,Weekly,no.1-27,good,89
  B3-28,Weekly,no.28-48,good,70
  B4-1,Weekly,no.1-30,good,95
  B4-31,Weekly,no.31-48,good,62
  B5-1,Weekly,no.1-36,good,129
  B5-37,Weekly,no.37-48,good,50
  B6-1,Weekly,no.1-8,good,36
  B6-9,Weekly,no.9-16,good,36
  B6-17,Weekly,no.17-24,good,36
  B6-25,Weekly,no.25-32,good,36
  B6-33,Weekly,no.33-40,good,36
  B6-41,Weekly,no.41-48,good,36
  B7-1,Weekly,no.1-28,good,102
  B7-29,Weekly,no.29-48,good,76
  B8-1,Weekly,no.1-23,good,86
  B8-24,Weekly,no.24-46,good,86
  B8-47,Weekly,no.47-48,good,17
  B9-1,Weekly,no.1-7,good,33
  B9-8,Weekly,no.8-14,good,33
  B9-15,Weekly,no.15-21,good,33
  B9-22,Weekly,no.22-28,good,33
  B9-29,Weekly,no.29-35,good,33
  B9-36,Weekly,no.36-42,good,33
  B9-43,Weekly,no.43-48,good,30
  B10-1,Weekly,no.1-11,good,46
  B10-12,Weekly,no.12-22,good,46
  B10-23,Weekly,no.23-33,good,46
  B10-34,Weekly,no.34-44,good,46
  B10-45,Weekly,no.45-48,good,23
  B11-1,Weekly,no.1-15,good,60
  B11-16,Weekly,no.16-30,good,60
  B11-31,Weekly,no.31-45,good,60
  B11-46,Weekly,no.46-48,good,20
  """

test "one run on thin paper doesn't hide which of the others are narrowest" with scenarios {
  expect kept_of_weekly(48, one_thin_run, 5)
    == "B0-1 B0-25 B1-1 B1-30 B2-1 B2-32 B3-1 B3-28 B4-1 B4-31"
}

test "an extra has to be one that the titles file lists" with scenarios {
  (rows, message) = each(
    (
      "B1,Botany,v.5 suppl.,good,6\nB2,Botany,v.3 suppl.,good,6\n",
      "v.3 has several supplements, so say which, as in v.3:suppl.1",
    ),
    (
      "B1,Botany,v.1-5 index,good,20\nB2,Botany,v.1-4 index,good,18\n",
      "v.1-4 index isn't in the titles file, so list it there if it was published",
    ),
  )

  expect_refused(botany_with_extras, header + rows, "v.csv:3: holdings: {message}")
}

const partners_header = "title,volumes,issues,partner_copies\n"
const three_copies = "A1,Botany,v.1,good,40\nA2,Botany,v.1,good,45\nA3,Botany,v.1,good,50\n"

test "a title's rows have to give one number of partner copies" with scenarios {
  advice = "on line 2, so give all of its rows the same number"
  (rows, message) = each(
    (
      "Botany,v.1,no.1-4,1\nLeaflets,,no.1-12,2\nBotany,v.2,no.1-6,2\n",
      "t.csv:4: Botany: partner_copies is 2 here but 1 {advice}",
    ),
    (
      "Botany,v.1-2,no.1-4,1\nBotany,v.1-2,index,\n",
      "t.csv:3: Botany: partner_copies is 0 here but 1 {advice}",
    ),
    (
      "Botany,v.1-2,no.1-4,yes\n",
      "t.csv:2: partner_copies: expected a whole number from 0 to 99, or nothing",
    ),
  )

  expect_refused(partners_header + rows, header + three_copies, message)
}

const botany_with_a_partner = partners_header + "Botany,v.1-2,no.1-4,1\nLeaflets,,no.1-12,\n"

test "compare says nothing of partners" with scenarios {
  rows = "A4,Botany,v.2,good,42\nA5,Botany,v.2:no.1-2,poor,20\n"
  expected = """
    title,volume,relation,other,shared,volume_issues,other_issues
    Botany,A5,within,A4,2,2,4

    """
  expect run_on(botany_with_a_partner, header + rows, "compare")
    == CommandResult { stdout: expected }
}

const botany_and_leaflets = three_copies + """
  A4,Botany,v.2,good,42
  A5,Botany,v.2:no.1-2,poor,20
  L1,Leaflets,no.1-6,good,10
  L2,Leaflets,no.1-6,good,11
  L3,Leaflets,no.1-6,good,12
  L4,Leaflets,no.7-12,good,13
  """

test "a partner's copy counts toward --copies, for its own title alone" with scenarios {
  expected = withdrawal_list.header + `"Botany","A3","","v.1","good","50.0","A1 + A2"` + "\n"
  expect run_on(botany_with_a_partner, header + botany_and_leaflets, "plan --copies 3 --csv")
    == CommandResult { stdout: expected }
}

test "our last copy of an issue stays, even if partners keep all that are required" with scenarios {
  titles = "{partners_header}Botany,v.1-3,no.1-4,{each(2, 3, 99)}\n"
  rows = three_copies + "A4,Botany,v.2,poor,42\nA5,Botany,v.3,good,20\n"
  expected = withdrawal_list.header + "Botany,A2,,v.1,good,45.0,A1\nBotany,A3,,v.1,good,50.0,A1\n"
  expect run_on(titles, header + rows, "plan --copies 2 --csv")
    == CommandResult { stdout: expected }
}

test "the report says which titles partners keep, and adds up all titles" with scenarios {
  expected = """
    Keeping 2 sound copies of each issue. Sound means good or better.

    Botany
      Kept by partners: 1 copy
      Withdraw A2 [v.1] good, 45 mm
        covered by A1 [v.1] good
      Withdraw A3 [v.1] good, 50 mm
        covered by A1 [v.1] good
      Withdraw A5 [v.2:no.1-2] poor, 20 mm
        covered by A4 [v.2] good
      Withdrawn: 3 of 5 volumes
      Shelf space freed: 115 mm of 197 mm
      Held by nobody: none
      Short of sound copies: none

    Leaflets
      Withdraw L3 [no.1-6] good, 12 mm
        covered by L1 [no.1-6] good
        covered by L2 [no.1-6] good
      Withdrawn: 1 of 4 volumes
      Shelf space freed: 12 mm of 46 mm
      Held by nobody: none
      Short of sound copies: no.7-12 (6 issues)

    All titles
      Withdrawn: 4 of 9 volumes
      Shelf space freed: 127 mm of 243 mm
      Held by nobody: 0 issues
      Short of sound copies: 6 issues

    """
  expect run_on(botany_with_a_partner, header + botany_and_leaflets, "plan --copies 2")
    == CommandResult { stdout: expected }
}

test "partners' copies count whatever is sound, but not as held by us" with scenarios {
  titles = "title,volumes,issues,Partner_Copies\nBotany,v.1-3,no.1-4,2\nBotany,v.1,suppl.1,2\n"
  rows = """
    B1,Botany,v.1 + suppl.1,fair,55
    B2,Botany,v.1,good,40
    B3,Botany,v.2,poor,41
    B4,Botany,v.2:no.1-2,poor,21
    """
  expected = """
    Keeping 3 sound copies of each issue. Sound means fair or better.

    Botany
      Kept by partners: 2 copies
      Withdraw B2 [v.1] good, 40 mm
        covered by B1 [v.1, v.1:suppl.1] fair
      Withdrawn: 1 of 4 volumes
      Shelf space freed: 40 mm of 157 mm
      Held by nobody: v.3 (4 issues)
      Short of sound copies: v.2 (4 issues)

    All titles
      Withdrawn: 1 of 4 volumes
      Shelf space freed: 40 mm of 157 mm
      Held by nobody: 4 issues
      Short of sound copies: 4 issues

    """
  expect run_on(titles, header + rows, "plan --copies 3 --sound fair")
    == CommandResult { stdout: expected }
}

test "no issue is short if partners keep all the copies that are required" with scenarios {
  partners = each(2, 3, 99)
  rows =
    "A1,Botany,v.1,good,45\nA2,Botany,v.1,poor,40\nA3,Botany,v.2,poor,20\nA4,Botany,v.2,fair,25\n"
  expected = """
    Keeping 2 sound copies of each issue. Sound means good or better.

    Botany
      Kept by partners: {partners} copies
      Withdraw A2 [v.1] poor, 40 mm
        covered by A1 [v.1] good
      Withdrawn: 1 of 4 volumes
      Shelf space freed: 40 mm of 130 mm
      Held by nobody: v.3 (4 issues)
      Short of sound copies: none

    All titles
      Withdrawn: 1 of 4 volumes
      Shelf space freed: 40 mm of 130 mm
      Held by nobody: 4 issues
      Short of sound copies: 0 issues

    """
  titles = "{partners_header}Botany,v.1-3,no.1-4,{partners}\n"
  expect run_on(titles, header + rows, "plan --copies 2") == CommandResult { stdout: expected }
}

test "a title stays on our shelves when partners keep all the copies that are required"
    with scenarios {
  rows =
    "A1,Botany,v.1,good,40\nA2,Botany,v.1,good,45\nA3,Botany,v.2,poor,45\nA4,Botany,v.2,poor,41\n"
  expected = """
    Keeping 2 sound copies of each issue. Sound means good or better.

    Botany
      Kept by partners: 2 copies
      Withdraw A2 [v.1] good, 45 mm
        covered by A1 [v.1] good
      Withdrawn: 1 of 4 volumes
      Shelf space freed: 45 mm of 171 mm
      Held by nobody: v.3 (4 issues)
      Short of sound copies: none

    All titles
      Withdrawn: 1 of 4 volumes
      Shelf space freed: 45 mm of 171 mm
      Held by nobody: 4 issues
      Short of sound copies: 0 issues

    """
  expect run_on("{partners_header}Botany,v.1-3,no.1-4,2\n", header + rows, "plan --copies 2")
    == CommandResult { stdout: expected }
}

test "a partner column of zeros and blanks changes nothing" with scenarios {
  expected = """
    Keeping 2 sound copies of each issue. Sound means good or better.

    Botany
      Withdraw A3 [v.1] good, 50 mm
        covered by A1 [v.1] good
        covered by A2 [v.1] good
      Withdrawn: 1 of 3 volumes
      Shelf space freed: 50 mm of 135 mm
      Held by nobody: v.2 (6 issues)
      Short of sound copies: none

    All titles
      Withdrawn: 1 of 3 volumes
      Shelf space freed: 50 mm of 135 mm
      Held by nobody: 6 issues
      Short of sound copies: 0 issues

    """
  titles = partners_header + "Botany,v.1,no.1-4,0\nBotany,v.2,no.1-6,\n"
  expect run_on(titles, header + three_copies, "plan --copies 2")
    == CommandResult { stdout: expected }
}

test "a missing file or a wrong command line exits with 2" with scenarios {
  with_files(acta, header, main, () => {
    expect run_command("compare t.csv x")
      == CommandResult { exit_code: 2, stderr: "runplan: \"x\": no such file or folder\n" }
    expect run_command("compare t.csv").exit_code == 2
    expect run_command("--help").stdout.contains("usage")
  })
}

test "a reader that goes away ends the tool with 141" with scenarios {
  with_files(acta, header, main, () => {
    process = start_command("compare t.csv v.csv")
    process.close_output()
    expect process.wait_for_exit(1m) == 141
  })
}

// It withdraws every volume but the last, and names that as the cover.
fn careless_plan(title: Title, _policy: Policy) -> Decisions {
  var decided = Decisions {}
  for _ in 1..title.volumes.size { decided.withdraw([title.volumes.size - 1]) }
  decided.keep()
  decided
}

fn careless_main() -> u8 { run_with(careless_plan) }

test "a planner's mistake is left out and reported, and every title is still printed"
    with scenarios {
  titles = acta + "Annals,v.1,no.1-4\n"
  rows = header
    + "a,Acta,v.1,good,9\nb,Acta,v.2,good,9\nc,Acta,v.2,good,9\n"
    + "d,Annals,v.1,good,9\ne,Annals,v.1,good,9\n"
  with_files(titles, rows, careless_main, () => {
    stderr = "runplan: Acta: a bug in the planner kept volumes that might have gone\n"
    stdout = withdrawal_list.header + "Acta,b,,v.2,good,9.0,c\nAnnals,d,,v.1,good,9.0,e\n"
    expect run_command("plan t.csv v.csv -c 1 --csv")
      == CommandResult { exit_code: 4, stdout, stderr }

    ran = run_command("plan t.csv v.csv -c 1")
    expect ran.exit_code == 4 and ran.stderr == stderr
    expect ran.stdout.contains("All titles\n  Withdrawn: 2 of 5 volumes\n")
  })
}
