// How the program reads, plans and compares supplements and indexes.
import csv
import random
import server/scenarios { CommandResult }
import /src/main { botany_with_extras, botany_with_indexes, expect_refused, header, run_on }

test "a supplement needs a volume that has ordinary issues" with scenarios {
  titles = "title,volumes,issues\nBotany,v.1-5,no.1-4\nBotany,v.3,suppl.1\nBotany,v.5-6,suppl.1\n"
  message = "t.csv:4: Botany: v.6 has an extra but no ordinary issues, so give it a row of those"
  expect_refused(titles, header + "B1,Botany,v.1,good,40\n", message)
}

test "an extra has to be one that the titles file lists" with scenarios {
  (rows, message) = each(
    (
      "B1,Botany,v.5 suppl.,good,6\nB2,Botany,v.3 suppl.,good,6\n",
      "v.3 has several supplements, so say which, as in v.3:suppl.1",
    ),
    (
      "B1,Botany,v.1-5 index,good,20\nB2,Botany,v.1-4 index,good,18\n",
      "v.1-4 index isn't in the titles file, so list it there if it was published",
    ),
  )

  expect_refused(botany_with_extras, header + rows, "v.csv:3: holdings: {message}")
}

test "two indexes in one book aren't taken for an index and five volumes" with scenarios {
  rows = """
    B1,Botany,v.6,good,45
    B2,Botany,"index v.1-5, v.6-10",good,20
    B3,Botany,v.7,good,45
    """
  message = "v.csv:3: holdings: what follows an index could be another, so write index before "
    + "each one, as in index v.1-5, index v.6-10, and put any ordinary issues first"
  expect_refused(botany_with_indexes, header + rows, message)
}

test "extras that no book names are held by nobody" with scenarios {
  rows = "B1,Botany,v.2-5,good,80\nB2,Botany,v.3-4,poor,40\n"
  expected = """
    Keeping 1 sound copy of each issue. Sound means good or better.

    Botany
      Withdraw B2 [v.3-4] poor, 40 mm
        covered by B1 [v.2-5] good
      Withdrawn: 1 of 2 volumes
      Shelf space freed: 40 mm of 120 mm
      Held by nobody: v.1, v.3:suppl.1-2, v.3 index, v.4:suppl.1-2, v.5:suppl.1, v.1-5 index (11 issues)
      Short of sound copies: none

    All titles
      Withdrawn: 1 of 2 volumes
      Shelf space freed: 40 mm of 120 mm
      Held by nobody: 11 issues
      Short of sound copies: 0 issues

    """
  expect run_on(botany_with_extras, header + rows, "plan -c 1")
    == CommandResult { stdout: expected }
}

test "a book with the only copy of a supplement stays, and covers other copies of its issues"
    with scenarios {
  rows = """
    B1,Botany,v.3 (1990) + suppl.1,good,50
    B2,Botany,v.3,excellent,40
    B3,Botany,v.3 suppl.1,poor,8
    B4,Botany,index v.1-5,good,20
    B5,Botany,v.3 index,fair,5
    B6,Botany,v.5 suppl.,good,6
    """
  expected = """
    Keeping 1 sound copy of each issue. Sound means good or better.

    Botany
      Withdraw B2 [v.3] excellent, 40 mm
        covered by B1 [v.3, v.3:suppl.1] good
      Withdraw B3 [v.3:suppl.1] poor, 8 mm
        covered by B1 [v.3, v.3:suppl.1] good
      Withdrawn: 2 of 6 volumes
      Shelf space freed: 48 mm of 129 mm
      Held by nobody: v.1-2, v.4-5, v.3:suppl.2, v.4:suppl.1-2 (19 issues)
      Short of sound copies: v.3 index (1 issue)

    All titles
      Withdrawn: 2 of 6 volumes
      Shelf space freed: 48 mm of 129 mm
      Held by nobody: 19 issues
      Short of sound copies: 1 issue

    """
  expect run_on(botany_with_extras, header + rows, "plan --copies 1")
    == CommandResult { stdout: expected }
}

test "an extra is kept in as many copies as any issue" with scenarios {
  titles = """
    title,volumes,issues
    Zoology,v.1-5,index
    Zoology,v.4,suppl.1-3
    Zoology,v.1-2,no.1-4
    Zoology,v.4-5,no.1-4
    """
  rows = """
    Z1,Zoology,v.1-5 index,good,10
    Z2,Zoology,Index v.1-5,good,11
    Z3,Zoology,V.1-5 INDEX (1999),good,12
    Z4,Zoology,v.4 + suppl.1-2,good,50
    Z5,Zoology,"v.4:suppl.1-2, v.4",good,51
    Z6,Zoology,"v.4:suppl.2, v.4:no.1-2, v.4 Suppl 1",fair,20
    Z7,Zoology,v.4:suppl.2-3,good,9
    Z8,Zoology,v.4:suppl.3,poor,3
    """
  expected = """
    title,barcode,branch,holdings,condition,width_mm,covered_by
    "Zoology","Z6","","v.4:no.1-2, v.4:suppl.1-2","fair","20.0","Z4 + Z5"
    "Zoology","Z3","","v.1-5 index","good","12.0","Z1 + Z2"

    """
  expect run_on(titles, header + rows, "plan --copies 2 --csv")
    == CommandResult { stdout: expected }
}

test "compare counts each extra as one issue" with scenarios {
  rows = """
    C1,Botany,v.3,good,40
    C2,Botany,v.3 & index,good,44
    C3,Botany,v.3 index,good,5
    C4,Botany,v.1-5 index,good,20
    C5,Botany,v.3:suppl.1-2,good,9
    C6,Botany,"v.3:suppl.2, v.4:suppl.1-2",good,12
    """
  expected = """
    title,volume,relation,other,shared,volume_issues,other_issues
    Botany,C1,within,C2,4,4,5
    Botany,C2,contains,C3,1,5,1
    Botany,C5,overlaps,C6,1,2,3

    """
  expect run_on(botany_with_extras, header + rows, "compare") == CommandResult { stdout: expected }
}

// A long run, as each of 12 branches bound it. Every fifth issue has the name `fifth`.
fn long_run(fifth: Str) -> Text {
  var rng = random.new(1), rows = ""
  for branch in 0..12 {
    size = [5, 5, 10, 15][rng.below(4)]
    for first in 0..300 by size {
      var names = List<Text>()
      for issue in first..first + size {
        if issue > first and rng.below(12) == 0 { continue }
        names.push("v.{issue / 5 + 1}:{if issue % 5 == 4 { fifth } else { "no.{issue % 5 + 1}" }}")
      }

      width = 5 + 3 * names.size + rng.below(5)
      rows.add("b{branch}.{first},Acta,\"{names.join(", ")}\",good,{width}\n")
    }
  }

  rows
}

test "a long run with supplements bound in gets the plan that it would if they were issues"
    with scenarios {
  set_time_limit(120s)
  copies = each(1, 2)
  lists = [("no.1-5", "no.5"), ("no.1-4\nActa,v.1-60,suppl.", "suppl.1")].map(((issues, fifth)) => {
    titles = "title,volumes,issues\nActa,v.1-60,{issues}\n"
    ran = run_on(titles, header + long_run(fifth), "plan -c {copies} --csv")
    csv.rows(ran.stdout, ',').map(row => "{row[1]}: {row[6]}")
  })

  expect lists[0].size > 100 and lists[0] == lists[1]
}
