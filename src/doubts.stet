// Why a value is unknown.

pub table Reason | message: Str {
  illegible      | "illegible"
  gap            | "part of the register is missing here"
  nothing_above  | "there's nothing above to repeat"
  blank_above    | "the cell above is blank"
}

// `at` is the line where the doubt arose. Every value that depends on that line shares the doubt.
pub data Doubt { reason: Reason, at: Int }
