// The command line. This is the only module that reads or prints anything.
import cli
import io
import system
import ./answers
import ./correction { Correction }
import ./records
import ./sheet
import ./transcript { Mistake, Register }
import ./worksheet

// Expands the shortcuts in a transcribed museum register into complete specimen records.
type Command =
  | expand(register: cli.FileOrDash, ExpandOptions)  // print one CSV record for each specimen
  // print a worksheet of the cells that are queried
  | queries(register: cli.FileOrDash, QueriesOptions)
  // list the records that a correction would change
  | affected(register: cli.FileOrDash, AffectedOptions)

data ExpandOptions {
  spreadsheet: Bool,  // stop a spreadsheet from changing dates and numbers, or running formulas
  answers: cli.FileOrDash?,  // a worksheet with a curator's readings
}

data QueriesOptions {
  answers: cli.FileOrDash?,  // a worksheet with a curator's readings
}

data AffectedOptions {
  line: Int,                 // the line of the transcript to correct
  column: Text?,             // correct only this cell, and not the whole line
  to: cli.AnyText,           // what it should say
  answers: cli.FileOrDash?,  // a worksheet with a curator's readings
}

Command is cli.Cli
ExpandOptions is cli.Cli { answers as "--answers FILE" }
QueriesOptions is cli.Cli { answers as "--answers FILE" }

AffectedOptions is cli.Cli {
  line as "--line N", column as "--column NAME", to as "--to TEXT", answers as "--answers FILE"
}

// `register` is what was read from `text`, with the answers applied.
data Input { text: Text, answers: Text?, register: Register }

type InputError = both_on_stdin | transcript_not_utf8 | answers_not_utf8 | mistaken(List<Mistake>)

fn read_input(file: cli.FileOrDash, answers_file: cli.FileOrDash?) -> Input {
  var answer_bytes: List<u8>? = none
  if answers_file is some(given) {
    if file.path() is none and given.path() is none { fail InputError.both_on_stdin }
    answer_bytes = read_all(given)
  }

  text = read_all(file).into_text() else fail InputError.transcript_not_utf8
  var register = transcript.read(text)
  bytes = answer_bytes else return Input { text, answers: none, register }
  answer_text = bytes.into_text() else fail InputError.answers_not_utf8
  mistakes = answers.apply(answer_text, edit register)
  if not mistakes.is_empty() { fail InputError.mistaken(mistakes) }
  Input { text, answers: answer_text, register }
}

fn read_all(file: cli.FileOrDash) -> List<u8> { io.reader_or_stdin(file.path()).read_all() }

fn expand(file: cli.FileOrDash, options: ExpandOptions) {
  expansion = records.expand(read_input(file, options.answers).register)
  audience: sheet.Audience = if options.spreadsheet { :spreadsheet } else { :program }
  io.with_stdout(add => sheet.write(expansion, audience, add))
  for query in expansion.queries { tell(expansion.describe(query)) }
}

fn list_queries(file: cli.FileOrDash, options: QueriesOptions) {
  register = read_input(file, options.answers).register
  io.with_stdout(add => worksheet.write(register, records.expand(register), add))
}

fn list_affected(file: cli.FileOrDash, options: AffectedOptions) {
  input = read_input(file, options.answers)
  proposed = Correction { at: options.line, column: options.column, text: options.to.text() }
  after = records.expand(corrected(input, proposed))
  before = records.expand(input.register)

  var count = 0
  io.with_stdout(add => correction.each_affected(before, after, line => {
    count += 1
    add("{line}\n")
  }))

  old_queries = Set.of(before.queries)
  for query in after.queries {
    if not old_queries.has(query) { tell("new query: {after.describe(query)}") }
  }

  tell("{count.with_noun("record", "records")} would be affected")
}

// The register with the correction, and with the answers that still fit it.
fn corrected(input: Input, proposed: Correction) -> Register {
  var register = correction.apply(proposed, input.text, input.register)
  answer_text = input.answers else return register
  for mistake in answers.apply(answer_text, edit register) {
    tell("answers line {mistake.at}: no longer fits after the correction, so it's left out")
  }

  register
}

fn tell(message: Str) { Log.line("unditto: {system.unquoted_line(message)}") }

fn run(command: Command) {
  match command {
    :expand(file, options) => expand(file, options)
    :queries(file, options) => list_queries(file, options)
    :affected(file, options) => list_affected(file, options)
  }
}

fn report(error: InputError) -> u8 {
  match error {
    :both_on_stdin => io.report(2, "unditto: only one of the two files can be standard input")
    :transcript_not_utf8 => io.report(1, "unditto: the transcript has to be saved as UTF-8")
    :answers_not_utf8 => io.report(1, "unditto: the answers have to be saved as UTF-8")
    :mistaken(mistakes) => {
      for mistake in mistakes { tell("answers line {mistake.at}: {mistake.message}") }
      1
    }
  }
}

fn main() -> u8 {
  command = cli.read<Command>("unditto") catch e { return cli.report(e) }
  run(command) catch e {
    match e {
      transcript.Malformed(malformed) => {
        for mistake in malformed.mistakes { tell("line {mistake.at}: {mistake.message}") }
        return 1
      }
      correction.Unusable(unusable) => {
        tell(unusable.message)
        return 2
      }
      InputError(error) => return report(error)
      io.Error(reason) => return io.report(2, "unditto: {reason}")
    }
  }

  0
}
