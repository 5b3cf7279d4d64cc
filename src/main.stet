// The command line. This is the only module that reads or prints anything.
import cli
import io
import system
import ./records
import ./sheet
import ./transcript

// Expands the shortcuts in a transcribed museum register into complete specimen records.
type Command =
  | expand(register: cli.FileOrDash)  // print one CSV record for each specimen

Command is cli.Cli

fn read_transcript(file: cli.FileOrDash) -> Text {
  io.reader_or_stdin(file.path()).read_all().into_text() else fail NotUtf8 {}
}

type NotUtf8 {}

fn expand(file: cli.FileOrDash) {
  expansion = records.expand(transcript.read(read_transcript(file)))
  io.with_stdout(add => sheet.write(expansion, add))
  for query in expansion.queries { tell("{query}") }
}

fn tell(message: Str) { Log.line("unditto: {system.unquoted_line(message)}") }

fn run(command: Command) {
  match command {
    :expand(file) => expand(file)
  }
}

fn main() -> u8 {
  command = cli.read<Command>("unditto") catch e { return cli.report(e) }
  run(command) catch e {
    match e {
      transcript.Malformed(malformed) => {
        for mistake in malformed.mistakes { tell("line {mistake.at}: {mistake.message}") }
        return 1
      }
      NotUtf8(_) => return io.report(1, "unditto: the transcript has to be saved as UTF-8")
      io.Error(reason) => return io.report(2, "unditto: {reason}")
    }
  }

  0
}
