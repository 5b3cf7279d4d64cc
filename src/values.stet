// Works out a cell's value from the values that it refers to.
import ./cells { Cell }
import ./doubts { Doubt }

// Each case records the line that supplied it.
pub type Value = blank(at: Int) | unknown(Doubt) | text(text: Text, at: Int)

pub fn resolve(cell: Cell, at: Int, above: Value?) -> Value {
  match cell {
    :blank => :blank(at)
    :doubtful(reason) => :unknown(Doubt { reason, at })
    :ditto => repeat(above, at)
    :text(text) => :text(text, at)
  }
}

fn repeat(above: Value?, at: Int) -> Value {
  match above {
    none => :unknown(Doubt { reason: :nothing_above, at })
    some(:blank(_)) => :unknown(Doubt { reason: :blank_above, at })
    some(value) => value
  }
}

// What's known of the value, which is empty if nothing is.
pub fn Value.known_text(self) -> Text {
  match self {
    :blank(_) | :unknown(_) => ""
    :text(text, _) => text
  }
}

pub fn Value.source(self) -> Text {
  match self {
    :blank(at) | :text(_, at) => "line {at}"
    :unknown(doubt) => "line {doubt.at}: {doubt.reason.message}"
  }
}

pub fn Value.doubts(self) -> List<Doubt> {
  match self {
    :blank(_) | :text(_, _) => []
    :unknown(doubt) => [doubt]
  }
}
