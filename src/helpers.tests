import ./numbers { Run }
import ./records { Expansion }
import ./transcript
import ./worksheet

pub const from_above: [Str; 2] = ["@missing-year above", "@missing-month above"]
pub const repeating: [Str; 1] = ["@ditto-under-blank repeat"]
pub const unclear = "it isn't clear how much the ditto mark repeats"

// Expands a register with one column besides its numbers. The declarations come first, and take no
// line numbers from the lines, which count from 1. A row gets its position as its number, unless it
// has a `|`. So a row with a mark is written in full.
pub fn expand_column(kind: Str, lines: [Str], declarations: [Str] = []) -> Expansion {
  var text = "@columns No: number | Cell: {kind}\n"
  for declaration in declarations { text.add("{declaration}\n") }
  for index, line in lines {
    is_whole = line.contains("@") or line.contains("|")
    text.add(if is_whole { "{line}\n" } else { "{index + 1} | {line}\n" })
  }

  var register = transcript.read(text)
  for edit line in register.lines { line.at -= 1 + declarations.size }
  records.expand(register)
}

// Each entry's value, how it was arrived at, and its source.
pub fn traced(kind: Str, lines: [Str], declarations: [Str] = []) -> List<Text> {
  expand_column(kind, lines, declarations).entries.map(entry => {
    field = entry.fields[0]
    copy "{field.value.known_text()} <{field.how.label}, {field.source()}>".trim()
  })
}

// Each entry's value.
pub fn values_of(kind: Str, lines: [Str], declarations: [Str] = []) -> List<Text> {
  expand_column(kind, lines, declarations).entries.map(entry => entry.fields[0].value.known_text())
}

pub fn queries_of(kind: Str, lines: [Str], declarations: [Str] = []) -> List<Text> {
  expansion = expand_column(kind, lines, declarations)
  expansion.queries.map(query => expansion.describe(query))
}

pub fn worksheet_of(lines: [Str]) -> List<Text> {
  register = transcript.read(lines.join("\n"))
  var out = List<u8>()
  worksheet.write(register, records.expand(register), bytes => out.extend(bytes))
  out.utf8_lossy().lines().map(line => copy line)
}

pub fn labels_of(runs: [Run]) -> List<Text> {
  runs.flat_map(run => {
    List.filled_by(run.last - run.first + 1, offset => run.label(run.first + offset))
  })
}
