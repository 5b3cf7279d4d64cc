// These tests run the real main on a simulated machine.
import csv
import server/scenarios { CommandResult, run_command }

const register = """
  @columns No: number | Locality
  @page 7
  1-2 | Keswick, Cumberland
  3   | do.
  """

fn with_tool(scene: fn()) {
  scenarios.run(main, autostart: false, files: [("register", register)], scene)
}

test "expand prints the records of a file or of standard input" with scenarios {
  records = """
    No,Locality,(page),(line),(inserted),No (written),Locality (written),Locality (how),Locality (source)
    1,"Keswick, Cumberland",7,3,no,1-2,"Keswick, Cumberland",written,line 3
    2,"Keswick, Cumberland",7,3,no,1-2,"Keswick, Cumberland",written,line 3
    3,"Keswick, Cumberland",7,4,no,3,do.,ditto,line 3

    """
  with_tool(() => {
    expect run_command("expand register") == CommandResult { stdout: records }
    expect run_command("expand -", input: register) == CommandResult { stdout: records }
  })
}

test "a malformed transcript gives no records" with scenarios {
  with_tool(() => {
    expect run_command("expand -", input: register + "\n2")
      == CommandResult { exit_code: 1, stderr: "unditto: line 5: expected 2 cells, but found 1\n" }
    expect run_command("expand -", input: [0xff]) == CommandResult {
      exit_code: 1,
      stderr: "unditto: the transcript has to be saved as UTF-8\n",
    }
  })
}

test "a missing file or a wrong command exits with 2" with scenarios {
  with_tool(() => {
    expect run_command("expand x")
      == CommandResult { exit_code: 2, stderr: "unditto: \"x\": no such file or folder\n" }
    expect run_command("shrink register").exit_code == 2
  })
}

test "a query goes to standard error, and doesn't stop the run" with scenarios {
  with_tool(() => {
    result = run_command("expand -", input: "@columns No: number\n9-3\n10")
    expect result.exit_code == 0
    expect result.stdout.lines().size == 3
    expect result.stderr == "unditto: line 2, No: not a number, a range or a rising list of them\n"
  })
}

test "ranges and lists get a record for each number, and a clash is queried" with scenarios {
  typed = "@columns No: number\nZM-0099 to ZM-0101\n7, 9-11 & 12a\n010\n105-101\n"
  records = """
    No,(page),(line),(inserted),No (written)
    ZM-0099,,2,no,ZM-0099 to ZM-0101
    ZM-0100,,2,no,ZM-0099 to ZM-0101
    ZM-0101,,2,no,ZM-0099 to ZM-0101
    7,,3,no,"7, 9-11 & 12a"
    9,,3,no,"7, 9-11 & 12a"
    10,,3,no,"7, 9-11 & 12a"
    11,,3,no,"7, 9-11 & 12a"
    12a,,3,no,"7, 9-11 & 12a"
    010,,4,no,010
    ,,5,no,105-101

    """
  queries = """
    unditto: line 4, No: 010 is also on line 3
    unditto: line 5, No: not a number, a range or a rising list of them

    """
  with_tool(() => {
    expect run_command("expand -", input: typed)
      == CommandResult { stdout: records, stderr: queries }
  })
}

test "affected can cross out or renumber a range, but can't make it too long" with scenarios {
  typed = """
    @columns No: number | Locality: place
    1 | Skye
    2-3 | Mull
    4 | "
    5 | same place as 3
    """
  with_tool(() => {
    expect run_command(`affected - --line 3 --to "[x] 2-3 | Mull"`, input: typed).stdout.lines()
      == [
        "2 (line 3): removed",
        "3 (line 3): removed",
        "4 (line 4): Locality: Mull -> Skye",
        "5 (line 5): Locality: Mull -> (empty)",
      ]
    expect run_command(`affected - --line 3 --column No --to "03, 6"`, input: typed).stdout.lines()
      == [
        "2 (line 3): removed",
        "3 (line 3): now 03; same values; No (written): 2-3 -> 03, 6",
        "6 (line 3): added",
      ]
    expect run_command("affected - --line 3 --column No --to 2-1000002", input: typed)
      == CommandResult {
        exit_code: 2,
        stderr: "unditto: with the correction, line 3: the range is too long\n",
      }
  })
}

test "affected lists the records and the new queries, and leaves the file alone" with scenarios {
  with_tool(() => {
    result = run_command("affected register --line 4 --column Locality --to [?]")
    expect result.stdout == "3 (line 4): Locality: Keswick, Cumberland -> (empty)\n"
    expect result.stderr.lines()
      == ["unditto: new query: line 4, Locality: illegible", "unditto: 1 record would be affected"]
    expect result.exit_code == 0
    expect scenarios.read_file("register") == register
    expect run_command("affected register --line 9 --to x")
      == CommandResult { exit_code: 2, stderr: "unditto: there's no line 9\n" }
  })
}

test "a spreadsheet can't give a month a day, drop zeros or run a cell" with scenarios {
  with_tool(() => {
    input = "@columns No: number | Date: date | Note\n007 | May 1912 | =1+1"
    printed = run_command("expand - --spreadsheet", input: input).stdout
    expect printed.starts_with("\u{feff}No,")
    expect csv.rows(printed, ',')[1].first_items(3).join(" ") == "'007 '1912-05 '=1+1"
  })
}

const herbarium: [u8] = embed "../examples/herbarium.txt"

test "README.md's example of expand gives the records that it shows" with scenarios {
  with_tool(() => {
    result = run_command("expand -", input: herbarium)
    expect csv.rows(result.stdout, ',').map(row => row.first_items(5).join(",")) == [
      "No,Species,Locality,Collector,Date",
      "101,Quercus robur,Keswik,A. Ley,1887-05-03",
      "102,Quercus petraea,Keswik,A. Ley,1887-05-04",
      "103,Quercus petraea,Keswik,A. Ley,1887-05-04",
      "104,Quercus petraea,Keswik,A. Ley,1887-05-04",
      "105,Quercus petraea,Keswik,,1887-06",
      "105a,Salix herbacea,Helvellyn,E. Todd,1891-08-02",
      "106,Quercus cerris,,J. Dunn,1887-06",
      "107,Ulmus glabra,,J. Dunn,1887-07-12",
      "108,Ulmus glabra,Keswik,J. Dunn,1887-07-14",
    ]
    expect result.stderr == "unditto: line 17, Locality: illegible\n"
  })
}

test "README.md's example of an answer fills in its cell and the ditto beneath" with scenarios {
  with_tool(() => {
    scenarios.write_file("answers", "17 | 106 | Locality | [illegible] | Borrowdale\n")
    result = run_command("expand - --answers answers", input: herbarium)
    rows = csv.rows(result.stdout, ',')
    shown = ["No", "Locality", "Locality (how)", "Locality (source)"].filter_map(
      name => rows[0].find(name)
    )
    answered = rows.filter(row => row.has("Borrowdale"))
    expect answered.map(row => shown.map(column => row[column]).join(","))
      == ["106,Borrowdale,answered,answer to line 17", "107,Borrowdale,ditto,answer to line 17"]
    expect result.stderr == ""
  })
}

test "correcting a month affects every date whose mark stands for it" with scenarios {
  dates = """
    @columns No: number | Date: date
    @date-order day-first
    @years 1880-1899
    @missing-year above
    @missing-month above
    1 | May 3 1887
    2 | " 6
    3 | " 9
    4 | 12
    5 | "
    6 | " 13 "
    """
  with_tool(() => {
    result = run_command(`affected - --line 6 --column Date --to "June 3 1887"`, input: dates)
    expect result.exit_code == 0
    expect result.stdout.lines() == [
      "1 (line 6): Date: 1887-05-03 -> 1887-06-03",
      "2 (line 7): Date: 1887-05-06 -> 1887-06-06",
      "3 (line 8): Date: 1887-05-09 -> 1887-06-09",
      "4 (line 9): Date: 1887-05-12 -> 1887-06-12",
      "5 (line 10): Date: 1887-05-12 -> 1887-06-12",
      "6 (line 11): Date: 1887-05-13 -> 1887-06-13",
    ]
  })
}

const queried = """
  @columns No: number | Locality: place | Date: date
  @missing-year above
  @missing-month above
  @page 40
  201 | Kes[?] | 28 Dec 1887
  202-4 | " | 2 Jan
  205a-b | same place, 300 ft | 4
  @page 41
  206 | same place as 201 | Feb
  207 |  | 9 Feb
  """

test "queries lists the cells that hold up most records first" with scenarios {
  listed = """
    @note page 40, line 6, Date, 6 records: the date steps back, so a new month or year may have begun
    6 | 202-4 | Date | 2 Jan |
    @note page 40, line 5, Locality, 5 records: illegible
    5 | 201 | Locality | Kes[?] |
    @note page 40, line 7, No, 1 record: not a number, a range or a rising list of them
    7 | 205a-b | No | 205a-b |
    @note page 40, line 7, Locality, 1 record: the same-place note has more to it than a specimen's number
    7 | 205a-b | Locality | same place, 300 ft |

    """
  with_tool(() => {
    expect run_command("queries -", input: queried) == CommandResult { stdout: listed }
  })
}

const readings = """
  @note checked against the book
  5 | 201 | Locality | Kes[?] | Keswick
  6 | 202-4 | date | 2 Jan | 2 Jan 1888

  7 | 205a-b | No | 205a-b | 205a, 205b
  7 | 205a-b | Locality | same place, 300 ft |
  """

// The two texts are in the files r and a.
fn with_answers(typed: Str, given: [u8], scene: fn()) {
  with_tool(() => {
    scenarios.write_file("r", typed)
    scenarios.write_file("a", given)
    scene()
  })
}

test "the lines beneath an answer follow from it, and cite it" with scenarios {
  expected: List<Text> = [
    `No,Locality,Date,(page),(line),(inserted),No (written),Locality (written),Locality (how),Locality (source),Date (written),Date (how),Date (source),(answered)`,
    `201,Keswick,1887-12-28,40,5,no,201,Kes[?],answered,answer to line 5,28 Dec 1887,written,line 5,Locality`,
    `202,Keswick,1888-01-02,40,6,no,202-4,"""",ditto,answer to line 5,2 Jan,answered,answer to line 6,Locality; Date`,
    `203,Keswick,1888-01-02,40,6,no,202-4,"""",ditto,answer to line 5,2 Jan,answered,answer to line 6,Locality; Date`,
    `204,Keswick,1888-01-02,40,6,no,202-4,"""",ditto,answer to line 5,2 Jan,answered,answer to line 6,Locality; Date`,
    `205a,,1888-01-04,40,7,no,205a-b,"same place, 300 ft",unknown,line 7: the same-place note has more to it than a specimen's number,4,completed,year answer to line 6; month answer to line 6; day line 7,No; Date`,
    `205b,,1888-01-04,40,7,no,205a-b,"same place, 300 ft",unknown,line 7: the same-place note has more to it than a specimen's number,4,completed,year answer to line 6; month answer to line 6; day line 7,No; Date`,
    `206,Keswick,1888-02,41,9,no,206,same place as 201,same place,answer to line 5,Feb,completed,year answer to line 6; month line 9,Locality; Date`,
    `207,,1888-02-09,41,10,no,207,,blank,line 10,9 Feb,completed,year answer to line 6; month line 10; day line 10,Date`,
  ]
  with_answers(queried, readings, () => {
    result = run_command("expand r --answers a")
    expect result.stdout.lines().map(line => copy line) == expected
    expect result.exit_code == 0
    expect result.stderr
      == "unditto: line 7, Locality: the same-place note has more to it than a specimen's number\n"
  })
}

test "a heading or an insertion can be answered, and a reading can be a ditto" with scenarios {
  typed: List<Str> = [
    `@columns No: number | Species: words | Collector`,
    `@heading Collector: A. L[?]`,
    `1 | Quercus robur | "`,
    `2 | "petraea | -do-`,
    `[+] 2a | Sal[?] | E. Todd`,
    `3 | " " | "`,
    `4 | [?] | `,
    `5 | " | "`,
  ]
  given: List<Str> = [
    `2 |  | Collector | A. L[?] | A. Ley`,
    `4 | 2 | Species | "petraea | " petraea`,
    `4 | 2 | Collector | -do- | "`,
    `5 | 2a | Species | Sal[?] | Salix alba`,
  ]
  expected: List<Text> = [
    `No,Species,Collector,(page),(line),(inserted),No (written),Species (written),Species (how),Species (source),Collector (written),Collector (how),Collector (source),(answered)`,
    `1,Quercus robur,A. Ley,,3,no,1,Quercus robur,written,line 3,"""",ditto,answer to line 2,Collector`,
    `2,Quercus petraea,A. Ley,,4,no,2,"""petraea",answered,Quercus line 3; petraea answer to line 4,-do-,answered,answer to line 2,Species; Collector`,
    `2a,Salix alba,E. Todd,,5,yes,2a,Sal[?],answered,answer to line 5,E. Todd,written,line 5,Species`,
    `3,Quercus petraea,A. Ley,,6,no,3,""" """,ditto,Quercus line 3; petraea answer to line 4,"""",ditto,answer to line 2,Species; Collector`,
    `4,,,,7,no,4,[?],unknown,line 7: illegible,,blank,line 7,`,
    `5,,,,8,no,5,"""",unknown,line 7: illegible,"""",unknown,line 8: the cell that it repeats is blank,`,
  ]
  with_answers(typed.join("\n"), given.join("\n"), () => {
    expect run_command("expand r --answers a").stdout.lines().map(line => copy line) == expected
  })
}

test "queries lists what the answers leave open" with scenarios {
  listed = """
    @note page 40, line 7, Locality, 2 records: the same-place note has more to it than a specimen's number
    7 | 205a-b | Locality | same place, 300 ft |

    """
  with_answers(queried, "", () => {
    expect run_command("queries r --answers -", input: readings) == CommandResult { stdout: listed }
  })
}

test "even an empty file of answers adds the last column" with scenarios {
  with_answers("@columns No: number\n1", "", () => {
    expect run_command("expand r --answers a") == CommandResult {
      stdout: "No,(page),(line),(inserted),No (written),(answered)\n1,,2,no,1,\n",
    }
  })
}

test "every command refuses answers that are mistaken or can't be read" with scenarios {
  command = each("expand", "queries", "affected --line 2 --to 1|Rum")
  typed = "@columns No: number | Locality\n1 | Skye\n2 | [?]\n3 | [?]\n"
  given = "@note written before row 2 was typed in\n3 | 3 | Locality | [?] | Mull\nMull"
  with_answers(typed, given, () => {
    listed = """
      unditto: answers line 2: no longer fits: the number on line 3 is now `2`
      unditto: answers line 3: expected 5 cells, but found 1

      """
    expect run_command("{command} r --answers a") == CommandResult { exit_code: 1, stderr: listed }
    expect run_command("{command} - --answers a", input: typed + "4")
      == CommandResult { exit_code: 1, stderr: "unditto: line 5: expected 2 cells, but found 1\n" }
    expect run_command("{command} r --answers -", input: [0xff])
      == CommandResult { exit_code: 1, stderr: "unditto: the answers have to be saved as UTF-8\n" }
    expect run_command("{command} r --answers x")
      == CommandResult { exit_code: 2, stderr: "unditto: \"x\": no such file or folder\n" }
    expect run_command("{command} - --answers -", input: typed) == CommandResult {
      exit_code: 2,
      stderr: "unditto: only one of the two files can be standard input\n",
    }
  })
}

const left_out = "no longer fits after the correction, so it's left out"

test "affected leaves out the answer to a cell that's corrected, and keeps the others"
    with scenarios {
  with_answers(queried, readings, () => {
    result = run_command("affected r --answers a --line 5 --column Locality --to Kendal")
    expect result.stdout.lines() == [
      "201 (line 5): Locality: Keswick -> Kendal",
      "202 (line 6): Locality: Keswick -> Kendal",
      "203 (line 6): Locality: Keswick -> Kendal",
      "204 (line 6): Locality: Keswick -> Kendal",
      "206 (line 9): Locality: Keswick -> Kendal",
    ]
    expect result.stderr
      == "unditto: answers line 2: {left_out}\nunditto: 5 records would be affected\n"
    expect result.exit_code == 0
  })
}

test "affected leaves out an answer whose reading the correction would have refused"
    with scenarios {
  with_answers("@columns No: number\n[x] 1", "2 | 1 | No | 1 | 1-9999999", () => {
    expect run_command("affected r --answers a --line 2 --to 1") == CommandResult {
      stdout: "1 (line 2): added\n",
      stderr: "unditto: answers line 1: {left_out}\nunditto: 1 record would be affected\n",
    }
  })
}

test "a record that would only stop resting on an answer is affected" with scenarios {
  with_answers("@columns No: number | A\n1 | [?]\n2 | do", "2 | 1 | A | [?] | Rum", () => {
    expect run_command("affected r --answers a --line 2 --column A --to Rum").stdout.lines()[1]
      == "2 (line 3): same values; A (source): answer to line 2 -> line 2; (answered): A -> (empty)"
  })
}

test "a lone day beneath a yearless January is queried only once that has its year" with scenarios {
  typed = """
    @columns No: number | Date: date
    @missing-month heading
    @missing-year above
    @heading Date: Dec 1887
    1 | 2 Jan
    2 | 4
    """
  stepped_back = "Date: the date steps back, so a new month or year may have begun\n"
  with_answers(typed, "5 | 1 | Date | 2 Jan | 2 Jan 1888", () => {
    before = run_command("expand r")
    expect csv.rows(before.stdout, ',').map(row => row[1]) == ["Date", "XXXX-01-02", "1887-12-04"]
    expect before.stderr == "unditto: line 5, {stepped_back}"

    after = run_command("expand r --answers a")
    expect csv.rows(after.stdout, ',').map(row => row[1]) == ["Date", "1888-01-02", "1888-XX-04"]
    expect after.stderr == "unditto: line 6, {stepped_back}"
  })
}

const beneath_blanks = """
  @columns No: number | Locality: place
  @ditto-under-blank repeat
  1 | Keswik
  2 |
  3 | "
  4 | Skye
  5 |
  6 | ibid.
  """

test "an answer that's repeated across a blank is cited" with scenarios {
  expected = """
    No,Locality,(page),(line),(inserted),No (written),Locality (written),Locality (how),Locality (source),(answered)
    1,Keswick,,3,no,1,Keswik,answered,answer to line 3,Locality
    2,,,4,no,2,,blank,line 4,
    3,Keswick,,5,no,3,"\"\"",ditto,answer to line 3,Locality
    4,Skye,,6,no,4,Skye,written,line 6,
    5,,,7,no,5,,blank,line 7,
    6,Skye,,8,no,6,ibid.,same place,line 6,

    """
  with_answers(beneath_blanks, "3 | 1 | Locality | Keswik | Keswick", () => {
    expect run_command("expand r --answers a") == CommandResult { stdout: expected }
  })
}

test "a correction reaches the dittos beyond a blank, but not the blank" with scenarios {
  with_tool(() => {
    expect run_command("affected - --line 3 --column Locality --to Keswick", input: beneath_blanks)
      == CommandResult {
        stdout: "1 (line 3): Locality: Keswik -> Keswick\n3 (line 5): Locality: Keswik -> Keswick\n",
        stderr: "unditto: 2 records would be affected\n",
      }
  })
}
