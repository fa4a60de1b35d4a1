// Titles with more choices than the search can follow, on which it alone keeps too much shelf.
import csv
import server/scenarios
import /src/main { header, run_on }

// Plans a weekly whose issues have only numbers, and returns the barcodes of the books that stay.
fn kept_of_weekly(issues: Int, rows: Str, copies: Int) -> Text {
  titles = "title,volumes,issues\nWeekly,,no.1-{issues}\n"
  ran = run_on(titles, header + rows, "plan --copies {copies} --csv")
  expect ran.exit_code == 0

  withdrawn = csv.rows(ran.stdout, ',').map(row => row[1])
  barcodes = rows.lines().map(row => "{row.cut(',').0}")
  barcodes.filter(barcode => not withdrawn.has(barcode)).join(" ")
}

const two_whole_runs = """
  B0-1,Weekly,no.1-26,good,31
  B0-27,Weekly,no.27-52,good,31
  B0-53,Weekly,no.53-78,good,31
  B1-1,Weekly,no.1-52,good,57
  B1-53,Weekly,no.53-78,good,31
  B2-1,Weekly,no.1-4;6-7;9-10;12-29;31-37;39-40;42-49;52;55-59;61-64;66-76;78,good,70
  B3-1,Weekly,no.1-3;5-11;13-18;20-22;24-26,good,27
  B3-27,Weekly,no.27-40;42-46;49-52,good,28
  B3-53,Weekly,no.53-56;58-59;61-70;73-75;77-78,good,26
  B4-1,Weekly,no.2-10;12-17;19-28;30-37;39-42;44-46;48-50;52,good,49
  B4-53,Weekly,no.53-54;56-78,good,30
  B5-1,Weekly,no.1-4;6-7;9-12;14-23;25-56;58-63;65-67;70;72-73;75-78,good,73
  B6-1,Weekly,no.1-12;14;16-26,good,29
  B6-27,Weekly,no.27-31;33-35;37-49;51-52,good,28
  B6-53,Weekly,no.53-58;60-70;72-78,good,29
  B7-1,Weekly,no.2-5;7-25;27-32;34;36-39;41-52,good,51
  B7-53,Weekly,no.54-55;58-62;64-66;68-76;78,good,25
  B8-1,Weekly,no.1-13;15-22;24-30;32;34-60;62-64;66-74;76-77,good,75
  B9-1,Weekly,no.1-4;6-26,good,30
  B9-27,Weekly,no.28-31;33-36;38-42;44-45;47;49-52,good,25
  B9-53,Weekly,no.53-67;69-78,good,30
  B10-1,Weekly,no.1-3;6-16;18-27;29-45;47-52,good,52
  B10-53,Weekly,no.53-55;57;60;62-64;66-75;77,good,24
  B11-1,Weekly,no.1-10;12-23;25-47;49-61;65-66;68-77,good,75
  B12-1,Weekly,no.2-8;10-11;13-14;16-26,good,27
  B12-27,Weekly,no.27-28;30-52,good,30
  B12-53,Weekly,no.53-57;59-74;76-78,good,29
  B13-1,Weekly,no.1-7;9-16;18-20;22-25;27-39;41-45;49-51,good,48
  B13-53,Weekly,no.53-59;62-64;66-68;70;73-78,good,25
  B14-1,Weekly,no.2-13;15-16;18-24;26-38;40;42-51;53-59;61-78,good,75
  B15-1,Weekly,no.1;3-12;14-21;23-26,good,28
  B15-27,Weekly,no.27-28;30-37;40;42-52,good,27
  B15-53,Weekly,no.53-69;71-75;77-78,good,29
  B16-1,Weekly,no.1-17;19-29;31-33;35-43;45-50;52,good,52
  B16-53,Weekly,no.53-63;65;67-78,good,29
  B17-1,Weekly,no.1-6;8-16;18-37;39-43;45-50;52;54-57;60-78,good,75
  B18-1,Weekly,no.1-2;4-11;13-26,good,29
  B18-27,Weekly,no.27-28;30-32;35-43;46-52,good,26
  B18-53,Weekly,no.53-73;75-78,good,30
  B19-1,Weekly,no.1-12;14-17;19-23;26-48;50-52,good,52
  B19-53,Weekly,no.53-57;59-68;70-78,good,29
  """

test "books that lack issues don't crowd out two whole runs that take less shelf" with scenarios {
  expect kept_of_weekly(78, two_whole_runs, 2) == "B0-1 B0-27 B0-53 B1-1 B1-53"
}

const one_thin_run = """
  B0-1,Weekly,no.1-24,good,30
  B0-25,Weekly,no.25-48,good,32
  B1-1,Weekly,no.1-29,good,95
  B1-30,Weekly,no.30-48,good,62
  B2-1,Weekly,no.1-31,good,99
  B2-32,Weekly,no.32-48,good,57
  B3-1,Weekly,no.1-27,good,89
  B3-28,Weekly,no.28-48,good,70
  B4-1,Weekly,no.1-30,good,95
  B4-31,Weekly,no.31-48,good,62
  B5-1,Weekly,no.1-36,good,129
  B5-37,Weekly,no.37-48,good,50
  B6-1,Weekly,no.1-8,good,36
  B6-9,Weekly,no.9-16,good,36
  B6-17,Weekly,no.17-24,good,36
  B6-25,Weekly,no.25-32,good,36
  B6-33,Weekly,no.33-40,good,36
  B6-41,Weekly,no.41-48,good,36
  B7-1,Weekly,no.1-28,good,102
  B7-29,Weekly,no.29-48,good,76
  B8-1,Weekly,no.1-23,good,86
  B8-24,Weekly,no.24-46,good,86
  B8-47,Weekly,no.47-48,good,17
  B9-1,Weekly,no.1-7,good,33
  B9-8,Weekly,no.8-14,good,33
  B9-15,Weekly,no.15-21,good,33
  B9-22,Weekly,no.22-28,good,33
  B9-29,Weekly,no.29-35,good,33
  B9-36,Weekly,no.36-42,good,33
  B9-43,Weekly,no.43-48,good,30
  B10-1,Weekly,no.1-11,good,46
  B10-12,Weekly,no.12-22,good,46
  B10-23,Weekly,no.23-33,good,46
  B10-34,Weekly,no.34-44,good,46
  B10-45,Weekly,no.45-48,good,23
  B11-1,Weekly,no.1-15,good,60
  B11-16,Weekly,no.16-30,good,60
  B11-31,Weekly,no.31-45,good,60
  B11-46,Weekly,no.46-48,good,20
  """

test "one run on thin paper doesn't hide which of the others are narrowest" with scenarios {
  expect kept_of_weekly(48, one_thin_run, 5)
    == "B0-1 B0-25 B1-1 B1-30 B2-1 B2-32 B3-1 B3-28 B4-1 B4-31"
}
