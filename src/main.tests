// These tests run the real main on a simulated machine.
import csv
import server/scenarios { CommandResult, run_command }

const register = """
  @columns No: number | Locality
  @page 7
  1-2 | Keswick, Cumberland
  3   | do.
  """

fn with_tool(scene: fn()) {
  scenarios.run(main, autostart: false, files: [("register", register)], scene)
}

test "expand prints the records of a file or of standard input" with scenarios {
  records = """
    No,Locality,(page),(line),(inserted),No (written),Locality (written),Locality (how),Locality (source)
    1,"Keswick, Cumberland",7,3,no,1-2,"Keswick, Cumberland",written,line 3
    2,"Keswick, Cumberland",7,3,no,1-2,"Keswick, Cumberland",written,line 3
    3,"Keswick, Cumberland",7,4,no,3,do.,ditto,line 3

    """
  with_tool(() => {
    expect run_command("expand register") == CommandResult { stdout: records }
    expect run_command("expand -", input: register) == CommandResult { stdout: records }
  })
}

test "a malformed transcript gives no records" with scenarios {
  with_tool(() => {
    expect run_command("expand -", input: register + "\n2")
      == CommandResult { exit_code: 1, stderr: "unditto: line 5: expected 2 cells, but found 1\n" }
    expect run_command("expand -", input: [0xff]) == CommandResult {
      exit_code: 1,
      stderr: "unditto: the transcript has to be saved as UTF-8\n",
    }
  })
}

test "a missing file or a wrong command exits with 2" with scenarios {
  with_tool(() => {
    expect run_command("expand x")
      == CommandResult { exit_code: 2, stderr: "unditto: \"x\": no such file or folder\n" }
    expect run_command("shrink register").exit_code == 2
  })
}

test "a query goes to standard error, and doesn't stop the run" with scenarios {
  with_tool(() => {
    result = run_command("expand -", input: "@columns No: number\n9-3\n10")
    expect result.exit_code == 0
    expect result.stdout.lines().size == 3
    expect result.stderr == "unditto: line 2, No: not a number, a range or a rising list of them\n"
  })
}

test "affected lists the records and the new queries, and leaves the file alone" with scenarios {
  with_tool(() => {
    result = run_command("affected register --line 4 --column Locality --to [?]")
    expect result.stdout == "3 (line 4): Locality: Keswick, Cumberland -> (empty)\n"
    expect result.stderr.lines()
      == ["unditto: new query: line 4, Locality: illegible", "unditto: 1 record would be affected"]
    expect result.exit_code == 0
    expect scenarios.read_file("register") == register
    expect run_command("affected register --line 9 --to x")
      == CommandResult { exit_code: 2, stderr: "unditto: there's no line 9\n" }
  })
}

test "a spreadsheet can't give a month a day, drop zeros or run a cell" with scenarios {
  with_tool(() => {
    input = "@columns No: number | Date: date | Note\n007 | May 1912 | =1+1"
    printed = run_command("expand - --spreadsheet", input: input).stdout
    expect printed.starts_with("\u{feff}No,")
    expect csv.rows(printed, ',')[1].first_items(3).join(" ") == "'007 '1912-05 '=1+1"
  })
}

const herbarium: [u8] = embed "../examples/herbarium.txt"

test "the example in README.md" with scenarios {
  with_tool(() => {
    result = run_command("expand -", input: herbarium)
    expect csv.rows(result.stdout, ',').map(row => row.first_items(5).join(",")) == [
      "No,Species,Locality,Collector,Date",
      "101,Quercus robur,Keswik,A. Ley,1887-05-03",
      "102,Quercus petraea,Keswik,A. Ley,1887-05-04",
      "103,Quercus petraea,Keswik,A. Ley,1887-05-04",
      "104,Quercus petraea,Keswik,A. Ley,1887-05-04",
      "105,Quercus petraea,Keswik,,1887-06",
      "105a,Salix herbacea,Helvellyn,E. Todd,1891-08-02",
      "106,Quercus cerris,,J. Dunn,1887-06",
      "107,Ulmus glabra,,J. Dunn,1887-07-12",
      "108,Ulmus glabra,Keswik,J. Dunn,1887-07-14",
    ]
    expect result.stderr == "unditto: line 17, Locality: illegible\n"
  })
}

test "correcting a month affects every date whose mark stands for it" with scenarios {
  dates = """
    @columns No: number | Date: date
    @date-order day-first
    @years 1880-1899
    @missing-year above
    @missing-month above
    1 | May 3 1887
    2 | " 6
    3 | " 9
    4 | 12
    5 | "
    6 | " 13 "
    """
  with_tool(() => {
    result = run_command(`affected - --line 6 --column Date --to "June 3 1887"`, input: dates)
    expect result.exit_code == 0
    expect result.stdout.lines() == [
      "1 (line 6): Date: 1887-05-03 -> 1887-06-03",
      "2 (line 7): Date: 1887-05-06 -> 1887-06-06",
      "3 (line 8): Date: 1887-05-09 -> 1887-06-09",
      "4 (line 9): Date: 1887-05-12 -> 1887-06-12",
      "5 (line 10): Date: 1887-05-12 -> 1887-06-12",
      "6 (line 11): Date: 1887-05-13 -> 1887-06-13",
    ]
  })
}

const queried = """
  @columns No: number | Locality: place | Date: date
  @missing-year above
  @missing-month above
  @page 40
  201 | Kes[?] | 28 Dec 1887
  202-4 | " | 2 Jan
  205a-b | same place, 300 ft | 4
  @page 41
  206 | same place as 201 | Feb
  207 |  | 9 Feb
  """

test "queries lists the cells that hold up most records first" with scenarios {
  listed = """
    @note page 40, line 6, Date, 6 records: the date steps back, so a new month or year may have begun
    6 | 202-4 | Date | 2 Jan |
    @note page 40, line 5, Locality, 5 records: illegible
    5 | 201 | Locality | Kes[?] |
    @note page 40, line 7, No, 1 record: not a number, a range or a rising list of them
    7 | 205a-b | No | 205a-b |
    @note page 40, line 7, Locality, 1 record: the same-place note has more to it than a specimen's number
    7 | 205a-b | Locality | same place, 300 ft |

    """
  with_tool(() => {
    expect run_command("queries -", input: queried) == CommandResult { stdout: listed }
  })
}
