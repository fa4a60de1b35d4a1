// What the program says of bad rows, ditto marks, barcodes and headings.
import server/scenarios { CommandResult }
import /src/main { acta, botany, botany_with_indexes, expect_refused, header, run_on }

test "bad records are all reported, and nothing is printed" with scenarios {
  rows = "a,Acta,v.9,good,9\nb,Acta,v.1,good,9\nb,Acta,v.1,good,9\n"
  expected = """
    runplan: v.csv:2: holdings: v.9 isn't among the title's published issues
    runplan: v.csv:4: barcode: b is already on line 3

    """
  expect run_on(acta, header + rows, each("compare", "plan -c 1"))
    == CommandResult { exit_code: 1, stderr: expected }
}

test "a repeated barcode is reported before its row's other faults, even if its first row is bad"
    with scenarios {
  rows = "B1,Acta,v.9,good,40\nB2,Acta,v.1,ok,40\nb 1,Annals,v.1,good,40\n"
  expected = """
    runplan: v.csv:2: holdings: v.9 isn't among the title's published issues
    runplan: v.csv:3: condition: expected excellent, good, fair or poor
    runplan: v.csv:4: barcode: b 1 is already on line 2

    """
  expect run_on(acta, header + rows, "plan --copies 1")
    == CommandResult { exit_code: 1, stderr: expected }
}

test "each file may have its own separator, order of columns and capitals" with scenarios {
  titles = "title|volumes|issues\nActa|v.1-3|no.1-4\n"
  volumes = "\u{feff}Title;Barcode;Holdings;Condition;Width_mm\r\nACTA;e;v.2;good;9\r\n;;;;\r\n"
    + "Acta;a;v.1;good;9\r\n acta ;b;Vol. 1 Nr. 1-4;Poor;9\r\n"
    + "Acta;c;v.1:4-2:3;good;9\r\nActa;d;v.2:no.1/2;good;9\r\n"
  expected = """
    title,volume,relation,other,shared,volume_issues,other_issues
    Acta,a,same,b,4,4,4
    Acta,a,overlaps,c,1,4,4
    Acta,b,overlaps,c,1,4,4
    Acta,c,contains,d,2,4,2
    Acta,c,overlaps,e,3,4,4
    Acta,d,within,e,2,2,4

    """
  expect run_on(titles, volumes, "compare") == CommandResult { stdout: expected }
}

test "ditto marks don't give one volume the holdings of the next" with scenarios {
  volumes = """
    barcode,title,branch,holdings,condition,width_mm
    B1,Botany,East,v.1,good,40
    B2,Botany,",v.2,good,40
    B3,Botany,",v.3,good,40
    B4,Botany,West,v.3,good,35

    """
  message = "v.csv:3: this quote looks like a ditto mark, so write out what each such mark stands "
    + "for, or else don't begin a cell of several lines with a separator or a line break"
  expect_refused(botany, volumes, message)
}

test "a ditto mark that a spreadsheet saved isn't the name of a journal" with scenarios {
  mark = `""""`
  titles = "title,volumes,issues\nBotany,v.1-3,no.1-12\n{mark},v.4-5,no.1-4\nGeology,v.1-9,no.1-4\n"
  rows = """
    B1,Botany,v.3,good,40
    B2,{mark},v.4,good,30
    G1,Geology,v.3,good,40
    G2,{mark},v.4,good,35
    """
  message = "t.csv:3: title: it looks like a ditto mark, so write out what it stands for"
  expect_refused(titles, header + rows, message)
}

test "a barcode that has lost its zeros isn't another copy" with scenarios {
  rows = "0012345,Botany,v.1,good,40\n12345,Botany,v.1,good,40\n"
  expect_refused(botany, header + rows, "v.csv:3: barcode: 12345 is already on line 2")
}

test "a barcode that a spreadsheet rewrote isn't another copy" with scenarios {
  again = each("39015012345678.0", "3.90150E+13", "'39015012345678")
  rows = "39015012345678,Botany,v.3,good,40\n{again},Botany,v.3,good,40\n"
  message = "v.csv:3: barcode: {again} looks like a number that a spreadsheet rewrote, so import "
    + "barcodes as text, and copy this one from its label"
  expect_refused(botany, header + rows, message)
}

test "a mark to keep under another heading isn't ignored" with scenarios {
  volumes = """
    barcode,title,holdings,condition,width_mm,Keep?
    B1,Botany,v.1,good,40,
    B2,Botany,v.1,good,45,yes
    """
  message = "v.csv:1: marks under Keep? would be ignored, so name that column keep, or add a keep "
    + "column if it means something else"
  expect_refused(botany, volumes, message)
}

test "notes, headings, slashes and zeros that only resemble the refused ones are read"
    with scenarios {
  volumes = """
    barcode,title,holdings,condition,width_mm,keep,keep_reason
    A012,Botany,v.1,good,40,yes,"index bound in,
    and signed"
    A12,Botany,v.1:no.1/4,good,15,,
    A-12,Botany,v.5 (2005/06),good,45,,
    000,Botany,v.5,good,40,,
    0070,Botany,v.5:no.9/10,good,8,,
    007,Botany,v.6,good,40,,
    """
  expected = """
    title,barcode,branch,holdings,condition,width_mm,covered_by
    Botany,A12,,v.1:no.1-4,good,15.0,A012
    Botany,A-12,,v.5,good,45.0,000
    Botany,0070,,v.5:no.9-10,good,8.0,000

    """
  expect run_on(botany, volumes, "plan --copies 1 --csv") == CommandResult { stdout: expected }
}

test "indexes, bare numbers and decimal barcodes that only resemble the refused ones are read"
    with scenarios {
  mark = `""""`
  volumes = """
    barcode,title,holdings,condition,width_mm,note
    K1,Botany,"v.3, 5-6",good,120,signed
    K2,Botany,"index v.1-5, index v.6-10",good,20,{mark}
    3901.5,Botany,"v.5, v.3",fair,80,
    12E4,Botany,"v.3:no.2-3,5,9-10",fair,15,
    1990.10,Botany,"v.5:1-4, 3:5-6",fair,20,
    A1.0,Botany,"index v.1-5, v.6-10 index",fair,22,
    B7,Botany,"v.6, index v.6-10",fair,50,
    """
  expected = """
    title,barcode,branch,holdings,condition,width_mm,covered_by
    Botany,3901.5,,"v.3, v.5",fair,80.0,K1
    Botany,12E4,,"v.3:no.2-3, v.3:no.5, v.3:no.9-10",fair,15.0,K1
    Botany,1990.10,,"v.3:no.5-6, v.5:no.1-4",fair,20.0,K1
    Botany,A1.0,,"v.1-5 index, v.6-10 index",fair,22.0,K2
    "Botany","B7","","v.6, v.6-10 index","fair","50.0","K1 + K2"

    """
  expect run_on(botany_with_indexes, volumes, "plan --copies 1 --csv")
    == CommandResult { stdout: expected }
}

test "odd numbers, a branch named ’ and a heading like keep among the titles are read"
    with scenarios {
  titles = "title,volumes,issues,Keep?\nActa,v.1,no.1-4,yes\n"
  volumes = """
    barcode,title,branch,holdings,condition,width_mm
    3901.,Acta,’,v.1,excellent,45
    "3901,0",Acta,East,v.1,good,40
    4E-13,Acta,,v.1:no.2,fair,5
    """
  expected = """
    Keeping 1 sound copy of each issue. Sound means excellent or better.

    Acta
      Withdraw 3901,0 (East) [v.1] good, 40 mm
        covered by 3901. (’) [v.1] excellent
      Withdraw 4E-13 [v.1:no.2] fair, 5 mm
        covered by 3901. (’) [v.1] excellent
      Withdrawn: 2 of 3 volumes
      Shelf space freed: 45 mm of 90 mm
      Held by nobody: none
      Short of sound copies: none

    All titles
      Withdrawn: 2 of 3 volumes
      Shelf space freed: 45 mm of 90 mm
      Held by nobody: 0 issues
      Short of sound copies: 0 issues

    """
  expect run_on(titles, volumes, "plan --copies 1 --sound excellent")
    == CommandResult { stdout: expected }
}
