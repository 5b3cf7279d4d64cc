// What's proved of the blanks, dittos and same-place notes in a resolved column.
part of column

// A blank cell is never treated as a ditto, and no other cell comes out blank.
pub proof fn blanks_stay_blank(slots: [Slot], specimens: Catalog, conventions: Conventions) {
  require resolve(slots, specimens, conventions) returns _

  spec resolved = resolve(slots, specimens, conventions)

  claim every i in 0..slots.size { (slots[i].cell is :blank) == (resolved[i] is :blank(_)) }
}

// A cell that's illegible or unclear is unknown, and so is a date that can't be read.
pub proof fn doubts_stay_unknown(slots: [Slot], specimens: Catalog, conventions: Conventions) {
  require resolve(slots, specimens, conventions) returns _

  spec resolved = resolve(slots, specimens, conventions)

  claim every i in 0..slots.size {
    if slots[i].cell is :doubtful(_) { resolved[i] is :unknown(_) }
  }

  claim every i in 0..slots.size {
    if slots[i].cell is :date(_) and written_date(slots, resolved, i, conventions) is none {
      resolved[i] is :unknown(_)
    }
  }
}

// A ditto has exactly the value above it, so one beneath an illegible value stays unknown, however
// many dittos come between. One that's read beneath a blank is unknown too.
pub proof fn dittos_repeat_above(slots: [Slot], specimens: Catalog, conventions: Conventions) {
  require resolve(slots, specimens, conventions) returns _

  spec resolved = resolve(slots, specimens, conventions)

  claim every i in 0..slots.size {
    every upper in 0..i {
      if slots[i].cell is :ditto | :same_place and is_beneath(slots, i, upper, conventions) {
        if resolved[upper] is :blank(_) {
          resolved[i] is :unknown(_)
        } else {
          resolved[i] == resolved[upper]
        }
      }
    }
  }
}

pub proof fn marks_repeat_words(slots: [Slot], specimens: Catalog, conventions: Conventions) {
  require resolve(slots, specimens, conventions) returns _

  spec resolved = resolve(slots, specimens, conventions)

  // Each mark among words has the word in its position on the line above.
  claim every i in 0..slots.size {
    if slots[i].cell is :text(words) {
      resolved[i].has_words(
        words,
        slots[i].at,
        value_at(resolved, line_above(slots, i, conventions)),
      )
    }
  }

  // Several marks alone in a column of words repeat at most that many words.
  claim every i in 0..slots.size {
    if slots[i].cell is :ditto_words(count) {
      resolved[i].has_first_words(count, value_at(resolved, line_above(slots, i, conventions)))
    }
  }

  // A cell with a mark among its words shares the doubt above it, and is unknown beneath a blank.
  claim every i in 0..slots.size {
    every upper in 0..i {
      if slots[i].cell is :text(words)
          and words.has(none)
          and is_beneath(slots, i, upper, conventions) {
        (if resolved[upper] is :unknown(_) { resolved[i] == resolved[upper] })
          and (if resolved[upper] is :blank(_) { resolved[i] is :unknown(_) })
      }
    }
  }
}

pub proof fn dittos_beneath_blanks(slots: [Slot], specimens: Catalog, conventions: Conventions) {
  require resolve(slots, specimens, conventions) returns _

  spec resolved = resolve(slots, specimens, conventions)

  // Unless the register asks for it, no ditto reaches past a blank.
  claim every i in 0..slots.size {
    every upper in 0..i {
      if conventions.ditto_under_blank is not :repeat
          and repeats_text(slots[i].cell)
          and is_just_beneath(slots, i, upper)
          and slots[upper].cell is :blank {
        resolved[i] is :unknown(_)
      }
    }
  }

  // Whatever the register declares, blanks never take a ditto past an unknown value, such as an
  // illegible one or a gap.
  claim every i in 0..slots.size {
    every upper in 0..i {
      if repeats_text(slots[i].cell)
          and has_only_blanks_between(slots, i, upper)
          and resolved[upper] is :unknown(_) {
        resolved[i] is :unknown(_)
      }
    }
  }

  // A ditto gets no value where there's nothing but blanks above it.
  claim every i in 0..slots.size {
    if repeats_text(slots[i].cell) and latest_line(slots, i) is none { resolved[i] is :unknown(_) }
  }
}

// A numbered note is unknown, or has the value of the one line in sight that has its number.
pub proof fn notes_name_one_line(slots: [Slot], specimens: Catalog, conventions: Conventions) {
  require resolve(slots, specimens, conventions) returns _

  spec resolved = resolve(slots, specimens, conventions)

  claim every i in 0..slots.size {
    if slots[i].cell is :same_place_as(_, _) {
      resolved[i] is :unknown(_) or any upper in 0..i { is_named(slots, specimens, i, upper) }
    }
  }

  claim every i in 0..slots.size {
    every upper in 0..i {
      if slots[i].cell is :same_place_as(series, number) and is_named(slots, specimens, i, upper) {
        if resolved[upper] is :blank(_)
            or specimens.is_shared(series, number, layers_of(slots), i) {
          resolved[i] is :unknown(_)
        } else {
          resolved[i] == resolved[upper]
        }
      }
    }
  }
}
