// Why a value is unknown.

pub table Reason | message: Str {
  illegible      | "illegible"
  gap            | "part of the register is missing here"
  nothing_above  | "there's nothing above to repeat"
  blank_above    | "the cell above is blank"
  no_word_above  | "a ditto mark has no word above it"
  partial_ditto  | "it isn't clear how much the ditto mark repeats"
}

// `at` is the line where the doubt arose. Every value that depends on that line shares the doubt.
pub data Doubt { reason: Reason, at: Int }
