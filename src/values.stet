// Works out a cell's value from the values that it refers to.
import ./cells { Cell }
import ./conventions { Conventions }
import ./dates { Date }
import ./doubts { Doubt }
import ./written_dates { WrittenDate }

pub data Piece { text: Text, at: Int }

// Each case records the lines that supplied it.
pub type Value = blank(at: Int) | unknown(Doubt) | text(List<Piece>) | date(Date)

// The values that a cell may refer to.
pub data Context {
  above: Value?,    // the line that a ditto mark or a same-place note means
  latest: Value?,   // the nearest above that isn't blank
  heading: Value?,  // the nearest heading above on this page
}

pub fn resolve(cell: Cell, at: Int, context: Context, conventions: Conventions) -> Value {
  above = context.above
  match cell {
    :blank => :blank(at)
    :doubtful(reason) => :unknown(Doubt { reason, at })
    :ditto | :same_place => repeat(above, at)
    :same_place_as(_, _) => {
      if above is none {
        :unknown(Doubt { reason: :no_such_specimen, at })
      } else {
        repeat(above, at)
      }
    }
    :text(pieces) => fill_words(pieces, at, above)
    :date(written) => fill_date(written, at, context, conventions)
  }
}

fn fill_date(written: WrittenDate, at: Int, context: Context, conventions: Conventions) -> Value {
  lenders = dates.Context {
    above: as_date(repeat(context.above, at), at),
    latest: as_date(context.latest, at),
    heading: as_date(context.heading, at),
  }

  date = dates.complete(written, at, lenders, conventions)
  if not date.is_in_calendar() { return :unknown(Doubt { reason: :no_such_date, at }) }
  if date.is_wholly_unknown() { return :unknown(date.doubts()[0]) }
  :date(date)
}

fn as_date(value: Value?, at: Int) -> Date {
  match value {
    some(:date(date)) => date
    some(:unknown(doubt)) => dates.unknown_date(doubt)
    else => dates.unknown_date(Doubt { reason: :nothing_to_borrow, at })
  }
}

// Replaces each ditto mark with the word in the same position above.
fn fill_words(written: [Text?], at: Int, above: Value?) -> Value {
  var pieces = List<Piece>()
  for position, word in written {
    if word is some(text) {
      pieces.push(Piece { text, at })
      continue
    }

    some(:text(upper)) = above else return repeat(above, at)
    pieces.push(upper.get(position) else return :unknown(Doubt { reason: :no_word_above, at }))
  }

  :text(pieces)
}

fn repeat(above: Value?, at: Int) -> Value {
  match above {
    none => :unknown(Doubt { reason: :nothing_above, at })
    some(:blank(_)) => :unknown(Doubt { reason: :blank_above, at })
    some(value) => value
  }
}

// What's known of the value, which is empty if nothing is.
pub fn Value.known_text(self) -> Text {
  match self {
    :blank(_) | :unknown(_) => ""
    :text(pieces) => pieces.map(piece => piece.text).join(" ")
    :date(date) => date.iso_text()
  }
}

pub fn Value.source(self) -> Text {
  match self {
    :blank(at) => "line {at}"
    :text(pieces) => {
      if pieces.all(piece => piece.at == pieces[0].at) { return "line {pieces[0].at}" }
      pieces.map(piece => "{piece.text} line {piece.at}").join("; ")
    }
    :unknown(doubt) => "{doubt}"
    :date(date) => date.source()
  }
}

pub fn Value.doubts(self) -> List<Doubt> {
  match self {
    :blank(_) | :text(_) => []
    :unknown(doubt) => [doubt]
    :date(date) => date.doubts()
  }
}
