// Works out a cell's value from the values that it refers to.
import ./cells { Cell }
import ./doubts { Doubt }

pub data Piece { text: Text, at: Int }

// Each case records the lines that supplied it.
pub type Value = blank(at: Int) | unknown(Doubt) | text(List<Piece>)

// `above` is the value of the line that the cell refers to, if there is one.
pub fn resolve(cell: Cell, at: Int, above: Value?) -> Value {
  match cell {
    :blank => :blank(at)
    :doubtful(reason) => :unknown(Doubt { reason, at })
    :ditto | :same_place => repeat(above, at)
    :same_place_as(_, _) => {
      if above is none {
        :unknown(Doubt { reason: :no_such_specimen, at })
      } else {
        repeat(above, at)
      }
    }
    :text(pieces) => fill_words(pieces, at, above)
  }
}

// Replaces each ditto mark with the word in the same position above.
fn fill_words(written: [Text?], at: Int, above: Value?) -> Value {
  var pieces = List<Piece>()
  for position, word in written {
    if word is some(text) {
      pieces.push(Piece { text, at })
      continue
    }

    some(:text(upper)) = above else return repeat(above, at)
    pieces.push(upper.get(position) else return :unknown(Doubt { reason: :no_word_above, at }))
  }

  :text(pieces)
}

fn repeat(above: Value?, at: Int) -> Value {
  match above {
    none => :unknown(Doubt { reason: :nothing_above, at })
    some(:blank(_)) => :unknown(Doubt { reason: :blank_above, at })
    some(value) => value
  }
}

// What's known of the value, which is empty if nothing is.
pub fn Value.known_text(self) -> Text {
  match self {
    :blank(_) | :unknown(_) => ""
    :text(pieces) => pieces.map(piece => piece.text).join(" ")
  }
}

pub fn Value.source(self) -> Text {
  match self {
    :blank(at) => "line {at}"
    :text(pieces) => {
      if pieces.all(piece => piece.at == pieces[0].at) { return "line {pieces[0].at}" }
      pieces.map(piece => "{piece.text} line {piece.at}").join("; ")
    }
    :unknown(doubt) => "line {doubt.at}: {doubt.reason.message}"
  }
}

pub fn Value.doubts(self) -> List<Doubt> {
  match self {
    :blank(_) | :text(_) => []
    :unknown(doubt) => [doubt]
  }
}
