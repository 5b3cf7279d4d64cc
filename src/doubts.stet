// Why a value is unknown.

pub table Reason    | message: Str {
  illegible         | "illegible"
  gap               | "part of the register is missing here"
  nothing_above     | "there's nothing above to repeat"
  blank_above       | "the cell that it repeats is blank"
  no_word_above     | "a ditto mark has no word above it"
  partial_ditto     | "it isn't clear how much the ditto mark repeats"
  unclear_note      | "the same-place note has more to it than a specimen's number"
  no_such_specimen  | "the number in the note isn't on exactly one line above"
  only_inserted     | "the number in the note is only on a later insertion"
  not_a_date        | "not a single date"
  ambiguous_date    | "the date can be read in two ways (see @date-order and @years)"
  day_or_month      | "the number before the mark may be a day or a month"
  no_century        | "the century isn't certain (see @years)"
  no_such_date      | "there's no such date"
  ditto_day         | "a ditto mark alone doesn't give a day"
  no_convention     | "part of the date is left out (see @missing-month and @missing-year)"
  nothing_to_borrow | "no heading or date above gives the part that's left out"
  backward_date     | "the date steps back, so a new month or year may have begun"
}

// `at` is the line where the doubt arose. Every value that depends on that line shares the doubt.
pub data Doubt { reason: Reason, at: Int }

pub Doubt is Shown {
  fn text(self) -> Text { "line {@at}: {@reason.message}" }
}
