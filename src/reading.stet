// The format of the records, and what it means to have read them correctly. The claims on `parse`
// rest on these, so they don't call its helpers, apart from `days.parse`.
part of register

spec fn is_blank_or_comment(line: Str) -> Bool { line.cut('#').0.is_blank() }

// The part of a line before a first # that has a space on each side, or else all of it.
spec fn content_of(line: Str) -> Str {
  at = line.bytes.find('#') else return line
  stands_alone =
    at > 0 and line[at - 1].is_space() and (at + 1 == line.size or line[at + 1].is_space())
  if stands_alone { line.cut('#').0 } else { line }
}

spec fn is_valid_name(name: Str) -> Bool {
  name.size > 0 and every c in name.bytes { c.is_letter() or c.is_digit() or c is '-' | '_' | '.' }
}

spec fn is_valid_full_name(full_name: Str) -> Bool {
  full_name.cut('/') is (lab_name, some(name)) and is_valid_name(lab_name) and is_valid_name(name)
}

// Nobody would take this for a part of the arrow.
spec fn is_apart_from_arrow(c: u8) -> Bool { c.is_letter() or c.is_digit() or c.is_space() }

spec fn first_word(text: Str) -> Str { text.cut_in(spaces).0 }

// What follows the first word, or none if there's no space.
spec fn later_words(text: Str) -> Str? { (try text.cut_in(spaces).1).trim() }

// The day in "NAME on DAY".
spec fn day_in(target: Str) -> Day? {
  ending = try later_words(target)
  if first_word(ending) == "on" { days.parse(try later_words(ending)) } else { none }
}

// Nothing follows the name, or else just "on" and a day.
spec fn has_valid_ending(target: Str) -> Bool {
  later_words(target) is none or day_in(target) is not none
}

spec fn is_valid_calibration(content: Str) -> Bool {
  content.cut_text("->") is (before, some(after))
    and (before.bytes.last() is some(left) and is_apart_from_arrow(left))
    and (after.bytes.first() is some(right) and is_apart_from_arrow(right))
    and is_valid_full_name(before.trim())
    and is_valid_full_name(first_word(after.trim()))
    and has_valid_ending(after.trim())
}

spec fn is_valid_line(line: Str) -> Bool {
  not line.trim().has('\r')
    and (is_blank_or_comment(line) or is_valid_calibration(content_of(line)))
}

spec fn Register.number_of(self, full_name: Str) -> Instrument? {
  (lab_name, some(name)) = full_name.cut('/') else return none
  lab = try @names.position(lab_name)
  Instrument { lab, serial: try @names.value_at(lab).position(name) }
}

// The calibration is between the two instruments that are named on either side of the arrow, and
// has the day that's given, if any.
spec fn Register.reads_as(self, content: Str, calibration: Calibration) -> Bool {
  content.cut_text("->") is (before, some(after))
    and @number_of(before.trim()) == calibration.reference
    and @number_of(first_word(after.trim())) == calibration.instrument
    and day_in(after.trim()) == calibration.day
}

// No line is left out, and no calibration is made up.
spec fn Register.is_reading_of(self, lines: [Str]) -> Bool {
  (every line in lines {
    is_blank_or_comment(line) or any each in @calibrations { @reads_as(content_of(line), each) }
  })
    and every each in @calibrations {
      any line in lines {
        not is_blank_or_comment(line) and @reads_as(content_of(line), each)
      }
    }
}

// Names may have been added, but none has changed its number.
spec fn Register.extends(self, earlier: Register) -> Bool {
  @calibrations == earlier.calibrations and every full_name: Text {
    if earlier.number_of(full_name) is some(instrument) { @number_of(full_name) == instrument }
  }
}
