// How the program counts the copies that partner libraries keep.
import server/scenarios { CommandResult }
import /src/main { expect_refused, header, run_on }
import /src/withdrawal_list

const partners_header = "title,volumes,issues,partner_copies\n"
const three_copies = "A1,Botany,v.1,good,40\nA2,Botany,v.1,good,45\nA3,Botany,v.1,good,50\n"

test "a title's rows have to give one number of partner copies" with scenarios {
  advice = "on line 2, so give all of its rows the same number"
  (rows, message) = each(
    (
      "Botany,v.1,no.1-4,1\nLeaflets,,no.1-12,2\nBotany,v.2,no.1-6,2\n",
      "t.csv:4: Botany: partner_copies is 2 here but 1 {advice}",
    ),
    (
      "Botany,v.1-2,no.1-4,1\nBotany,v.1-2,index,\n",
      "t.csv:3: Botany: partner_copies is 0 here but 1 {advice}",
    ),
    (
      "Botany,v.1-2,no.1-4,yes\n",
      "t.csv:2: partner_copies: expected a whole number from 0 to 99, or nothing",
    ),
  )

  expect_refused(partners_header + rows, header + three_copies, message)
}

test "a partner column of zeros and blanks changes nothing" with scenarios {
  expected = """
    Keeping 2 sound copies of each issue. Sound means good or better.

    Botany
      Withdraw A3 [v.1] good, 50 mm
        covered by A1 [v.1] good
        covered by A2 [v.1] good
      Withdrawn: 1 of 3 volumes
      Shelf space freed: 50 mm of 135 mm
      Held by nobody: v.2 (6 issues)
      Short of sound copies: none

    All titles
      Withdrawn: 1 of 3 volumes
      Shelf space freed: 50 mm of 135 mm
      Held by nobody: 6 issues
      Short of sound copies: 0 issues

    """
  titles = partners_header + "Botany,v.1,no.1-4,0\nBotany,v.2,no.1-6,\n"
  expect run_on(titles, header + three_copies, "plan --copies 2")
    == CommandResult { stdout: expected }
}

const botany_with_a_partner = partners_header + "Botany,v.1-2,no.1-4,1\nLeaflets,,no.1-12,\n"

const botany_and_leaflets = three_copies + """
  A4,Botany,v.2,good,42
  A5,Botany,v.2:no.1-2,poor,20
  L1,Leaflets,no.1-6,good,10
  L2,Leaflets,no.1-6,good,11
  L3,Leaflets,no.1-6,good,12
  L4,Leaflets,no.7-12,good,13
  """

test "a partner's copy counts toward --copies, for its own title alone" with scenarios {
  expected = withdrawal_list.header + `"Botany","A3","","v.1","good","50.0","A1 + A2"` + "\n"
  expect run_on(botany_with_a_partner, header + botany_and_leaflets, "plan --copies 3 --csv")
    == CommandResult { stdout: expected }
}

test "the report says which titles partners keep, and adds up all titles" with scenarios {
  expected = """
    Keeping 2 sound copies of each issue. Sound means good or better.

    Botany
      Kept by partners: 1 copy
      Withdraw A2 [v.1] good, 45 mm
        covered by A1 [v.1] good
      Withdraw A3 [v.1] good, 50 mm
        covered by A1 [v.1] good
      Withdraw A5 [v.2:no.1-2] poor, 20 mm
        covered by A4 [v.2] good
      Withdrawn: 3 of 5 volumes
      Shelf space freed: 115 mm of 197 mm
      Held by nobody: none
      Short of sound copies: none

    Leaflets
      Withdraw L3 [no.1-6] good, 12 mm
        covered by L1 [no.1-6] good
        covered by L2 [no.1-6] good
      Withdrawn: 1 of 4 volumes
      Shelf space freed: 12 mm of 46 mm
      Held by nobody: none
      Short of sound copies: no.7-12 (6 issues)

    All titles
      Withdrawn: 4 of 9 volumes
      Shelf space freed: 127 mm of 243 mm
      Held by nobody: 0 issues
      Short of sound copies: 6 issues

    """
  expect run_on(botany_with_a_partner, header + botany_and_leaflets, "plan --copies 2")
    == CommandResult { stdout: expected }
}

test "partners' copies count whatever is sound, but not as held by us" with scenarios {
  titles = "title,volumes,issues,Partner_Copies\nBotany,v.1-3,no.1-4,2\nBotany,v.1,suppl.1,2\n"
  rows = """
    B1,Botany,v.1 + suppl.1,fair,55
    B2,Botany,v.1,good,40
    B3,Botany,v.2,poor,41
    B4,Botany,v.2:no.1-2,poor,21
    """
  expected = """
    Keeping 3 sound copies of each issue. Sound means fair or better.

    Botany
      Kept by partners: 2 copies
      Withdraw B2 [v.1] good, 40 mm
        covered by B1 [v.1, v.1:suppl.1] fair
      Withdrawn: 1 of 4 volumes
      Shelf space freed: 40 mm of 157 mm
      Held by nobody: v.3 (4 issues)
      Short of sound copies: v.2 (4 issues)

    All titles
      Withdrawn: 1 of 4 volumes
      Shelf space freed: 40 mm of 157 mm
      Held by nobody: 4 issues
      Short of sound copies: 4 issues

    """
  expect run_on(titles, header + rows, "plan --copies 3 --sound fair")
    == CommandResult { stdout: expected }
}

test "if partners keep every required copy, nothing is short and our last copies still stay"
    with scenarios {
  partners = each(2, 3, 99)
  titles = "{partners_header}Botany,v.1-7,no.1-4,{partners}\n"

  // We have spare copies of v.1-2, one copy of v.3-4, only unsound ones of v.4-6, and none of v.7.
  rows = three_copies + """
    B1,Botany,v.2,good,45
    B2,Botany,v.2,poor,40
    C1,Botany,v.3,good,20
    D1,Botany,v.4,poor,42
    E1,Botany,v.5,poor,20
    E2,Botany,v.5,fair,25
    F1,Botany,v.6,poor,45
    F2,Botany,v.6,poor,41
    """
  report = """
    Keeping 2 sound copies of each issue. Sound means good or better.

    Botany
      Kept by partners: {partners} copies
      Withdraw A2 [v.1] good, 45 mm
        covered by A1 [v.1] good
      Withdraw A3 [v.1] good, 50 mm
        covered by A1 [v.1] good
      Withdraw B2 [v.2] poor, 40 mm
        covered by B1 [v.2] good
      Withdrawn: 3 of 11 volumes
      Shelf space freed: 135 mm of 413 mm
      Held by nobody: v.7 (4 issues)
      Short of sound copies: none

    All titles
      Withdrawn: 3 of 11 volumes
      Shelf space freed: 135 mm of 413 mm
      Held by nobody: 4 issues
      Short of sound copies: 0 issues

    """
  expect run_on(titles, header + rows, "plan --copies 2") == CommandResult { stdout: report }

  list = withdrawal_list.header + """
    Botany,A2,,v.1,good,45.0,A1
    Botany,A3,,v.1,good,50.0,A1
    Botany,B2,,v.2,poor,40.0,B1

    """
  expect run_on(titles, header + rows, "plan --copies 2 --csv") == CommandResult { stdout: list }
}

test "compare says nothing of partners" with scenarios {
  rows = "A4,Botany,v.2,good,42\nA5,Botany,v.2:no.1-2,poor,20\n"
  expected = """
    title,volume,relation,other,shared,volume_issues,other_issues
    Botany,A5,within,A4,2,2,4

    """
  expect run_on(botany_with_a_partner, header + rows, "compare")
    == CommandResult { stdout: expected }
}
