// What a cell says by itself, before any other line is consulted.
import ./conventions { Conventions, normalized }
import ./doubts { Reason }

pub type Cell = blank | doubtful(Reason) | ditto | text(Text)

pub fn read(written: Str, conventions: Conventions) -> Cell {
  // An empty cell is blank whatever the register declares, and no other cell is.
  claim (result is :blank) == written.is_empty()

  if written.is_empty() { return :blank }
  key = normalized(written)
  if key.words().all(word => conventions.is_ditto(word)) { return :ditto }
  if conventions.illegible_marks.any(mark => key.contains(mark)) { return :doubtful(:illegible) }
  :text(written)
}
