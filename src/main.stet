// The command line. This is the only module that reads or prints anything.
import cli
import io
import system
import ./correction { Correction }
import ./records
import ./sheet
import ./transcript
import ./worksheet

// Expands the shortcuts in a transcribed museum register into complete specimen records.
type Command =
  | expand(register: cli.FileOrDash, Output)      // print one CSV record for each specimen
  | queries(register: cli.FileOrDash)             // print a worksheet of the cells that are queried
  | affected(register: cli.FileOrDash, Proposal)  // list the records that a correction would change

data Output {
  spreadsheet: Bool,  // stop a spreadsheet from changing dates and numbers, or running formulas
}

data Proposal {
  line: Int,        // the line of the transcript to correct
  column: Text?,    // correct only this cell, and not the whole line
  to: cli.AnyText,  // what it should say
}

Command is cli.Cli

Proposal is cli.Cli {
  line as "--line N", column as "--column NAME", to as "--to TEXT"
}

fn read_transcript(file: cli.FileOrDash) -> Text {
  io.reader_or_stdin(file.path()).read_all().into_text() else fail NotUtf8 {}
}

type NotUtf8 {}

fn expand(file: cli.FileOrDash, output: Output) {
  expansion = records.expand(transcript.read(read_transcript(file)))
  audience: sheet.Audience = if output.spreadsheet { :spreadsheet } else { :program }
  io.with_stdout(add => sheet.write(expansion, audience, add))
  for query in expansion.queries { tell("{query}") }
}

fn list_queries(file: cli.FileOrDash) {
  register = transcript.read(read_transcript(file))
  io.with_stdout(add => worksheet.write(register, records.expand(register), add))
}

fn list_affected(file: cli.FileOrDash, proposal: Proposal) {
  text = read_transcript(file)
  register = transcript.read(text)
  proposed = Correction { at: proposal.line, column: proposal.column, text: proposal.to.text() }
  after = records.expand(correction.apply(proposed, text, register))
  before = records.expand(register)

  var count = 0
  io.with_stdout(add => correction.each_affected(before, after, line => {
    count += 1
    add("{line}\n")
  }))

  old_queries = Set.of(before.queries)
  for query in after.queries {
    if not old_queries.has(query) { tell("new query: {query}") }
  }

  tell("{count.with_noun("record", "records")} would be affected")
}

fn tell(message: Str) { Log.line("unditto: {system.unquoted_line(message)}") }

fn run(command: Command) {
  match command {
    :expand(file, output) => expand(file, output)
    :queries(file) => list_queries(file)
    :affected(file, proposal) => list_affected(file, proposal)
  }
}

fn main() -> u8 {
  command = cli.read<Command>("unditto") catch e { return cli.report(e) }
  run(command) catch e {
    match e {
      transcript.Malformed(malformed) => {
        for mistake in malformed.mistakes { tell("line {mistake.at}: {mistake.message}") }
        return 1
      }
      correction.Unusable(unusable) => {
        tell(unusable.message)
        return 2
      }
      NotUtf8(_) => return io.report(1, "unditto: the transcript has to be saved as UTF-8")
      io.Error(reason) => return io.report(2, "unditto: {reason}")
    }
  }

  0
}
