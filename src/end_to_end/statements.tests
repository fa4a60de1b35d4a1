// What the program makes of ranges, slashes, bare numbers and notes of what's lacking.
import server/scenarios { CommandResult }
import /src/main { acta, botany, botany_with_extras, expect_refused, header, run_on }
import /src/withdrawal_list

test "a range can't pass over a volume that the titles file skips" with scenarios {
  titles = "title,volumes,issues\nBotany,v.1-5,no.1-12\nBotany,v.7-9,no.1-12\n"
  holdings = each("v.5-7", "v.5:no.7-v.7:no.2", "v.5/7")
  rows = "B1,Botany,{holdings},good,120\nB2,Botany,v.5,good,40\nB3,Botany,v.7,good,40\n"
  message = "v.csv:2: holdings: it passes over v.6, which the titles file skips, so list v.6 there "
    + "if it was published, or else break the statement there with a comma"
  expect_refused(titles, header + rows, message)
}

test "printed statements break at a volume that the titles file skips" with scenarios {
  titles = """
    title,volumes,issues
    Botany,v.1-5,no.1-12
    Botany,v.7-9,no.1-12
    Zoology,v.1-2,no.1-4
    Zoology,v.4-5,no.1-4
    Zoology,v.8,no.1-4
    """
  rows = """
    B1,Botany,"v.5, v.7",good,120
    B2,Botany,v.5,good,40
    B3,Botany,v.7,good,40
    B4,Botany,"v.5:no.7-12, v.7:no.1-2",good,30
    Z1,Zoology,v.5,poor,20
    Z2,Zoology,v.8:no.1-3,fair,15
    """
  expected = """
    Keeping 1 sound copy of each issue. Sound means good or better.

    Botany
      Withdraw B1 [v.5, v.7] good, 120 mm
        covered by B2 [v.5] good
        covered by B3 [v.7] good
      Withdraw B4 [v.5:no.7-12, v.7:no.1-2] good, 30 mm
        covered by B2 [v.5] good
        covered by B3 [v.7] good
      Withdrawn: 2 of 4 volumes
      Shelf space freed: 150 mm of 230 mm
      Held by nobody: v.1-4, v.8-9 (72 issues)
      Short of sound copies: none

    Zoology
      Withdrawn: 0 of 2 volumes
      Shelf space freed: 0 mm of 35 mm
      Held by nobody: v.1-2, v.4, v.8:no.4 (13 issues)
      Short of sound copies: v.5, v.8:no.1-3 (7 issues)

    All titles
      Withdrawn: 2 of 6 volumes
      Shelf space freed: 150 mm of 265 mm
      Held by nobody: 85 issues
      Short of sound copies: 7 issues

    """
  expect run_on(titles, header + rows, "plan --copies 1") == CommandResult { stdout: expected }
}

test "a slash can't join more than four issues or volumes, in either file" with scenarios {
  leaflets = "title,volumes,issues\nLeaflets,,no.1-120\n"
  (titles, rows, place, first, last) = each(
    (
      leaflets,
      "B1,Leaflets,no.3/90,good,5\nB2,Leaflets,no.1-24,good,40\n",
      "v.csv:2: holdings",
      3,
      90,
    ),
    (
      botany,
      "B1,Botany,v.3:no.1/4,good,15\nB2,Botany,v.3:no.1/5,good,20\n",
      "v.csv:3: holdings",
      1,
      5,
    ),
    (botany, "B1,Botany,v.3/90,good,15\n", "v.csv:2: holdings", 3, 90),
    (botany.replace("v.1-9", "v.1/9"), "", "t.csv:2: volumes", 1, 9),
    (botany.replace("no.1-12", "no.1/12"), "", "t.csv:2: issues", 1, 12),
  )

  message = "{place}: {first}/{last} joins more than 4 issues or volumes, so use a hyphen if the "
    + "whole run is meant, as in {first}-{last}"
  expect_refused(titles, header + rows, message)
}

test "a bare number that goes backwards doesn't cover earlier issues" with scenarios {
  titles = botany + "Leaflets,,no.1-7100\n"
  (cells, number, end) = each(
    (`Botany,"v.3, 1-6 (1990)"`, "1", "v.3"),
    (`Botany,"v.1:no.7-12, 2-5 (1991-1994)"`, "2", "v.1:no.12"),
    (`Leaflets,"no.7,001-52"`, "001", "no.7"),
  )

  rows = "B1,Botany,v.1,good,45\nB2,Botany,v.2,good,45\nB3,{cells},good,20\n"
  message = "v.csv:4: holdings: {number} doesn't come after {end}, so write v. or no. to say what "
    + "it is, as in v.5, v.3 or v.3:no.1-6"
  expect_refused(titles, header + rows, message)
}

test "a book doesn't cover an issue that it lacks" with scenarios {
  rows = "a,Acta,v.1 (lacks no.2),good,9\nb,Acta,v.1:no.2-3,poor,9\nc,Acta,v.1:no.3,poor,9\n"
  expect run_on(acta, header + rows, "plan -c 1 --csv")
    == CommandResult { stdout: withdrawal_list.header + "Acta,c,,v.1:no.3,poor,9.0,a\n" }
}

test "an issue may be no.0, and a range may run from plain numbers into a volume" with scenarios {
  titles = "title,volumes,issues\nActa,,no.98-100\nActa,v.1-2,no.0-3\n"
  rows = """
    A1,Acta,"v.2 (lacks no.0,2)",good,20
    A2,Acta,"v.2:no.1,3",poor,15
    A3,Acta,v.2:no.0-1,poor,15
    A4,Acta,no.99-v.1,good,50
    A5,Acta,no.100-v.1:no.0,fair,12
    """
  expected = """
    title,barcode,branch,holdings,condition,width_mm,covered_by
    Acta,A5,,no.100-v.1:no.0,fair,12.0,A4
    Acta,A2,,"v.2:no.1, v.2:no.3",poor,15.0,A1

    """
  expect run_on(titles, header + rows, "plan --copies 1 --csv")
    == CommandResult { stdout: expected }
}

test "books that lack issues cover and are covered by just what they have" with scenarios {
  rows = """
    L1,Botany,v.1 (1988) (lacks no.2),good,30
    L2,Botany,v.1:no.2,good,5
    L3,Botany,v.1,good,45
    L4,Botany,v.2-4 (1989-91) (lacks v.3:no.2-3),good,100
    L5,Botany,v.2-4 (1989-91),good,120
    L6,Botany,v.3:suppl.1-2,good,9
    """
  expected = """
    title,barcode,branch,holdings,condition,width_mm,covered_by
    "Botany","L3","","v.1","good","45.0","L1 + L2"
    Botany,L4,,"v.2:no.1-v.3:no.1, v.3:no.4-v.4:no.4",good,100.0,L5

    """
  expect run_on(botany_with_extras, header + rows, "plan --copies 1 --csv")
    == CommandResult { stdout: expected }
}

test "a range of several volumes has to say which one lacks an issue" with scenarios {
  rows = "B1,Botany,v.3-4 (lacks v.4:no.2),good,70\nB2,Botany,v.3-4 (lacks no.2),good,70\n"
  message = "v.csv:3: holdings: say which volume lacks it, as in v.3-5 (lacks v.4:no.2), or else "
    + "break the range with a comma"
  expect_refused(botany, header + rows, message)
}
