// Reads a file of everyone's records, and keeps the names that go with their numbers. Only the
// command sees this. A node gets just its own share.
import ./days { Day }
import ./records { Calibration, Instrument, Lab }

part reading

const name_bytes = ascii_set_where(c => c is 'a'..='z' | 'A'..='Z' | '0'..='9' | '-' | '_' | '.')
const spaces = ascii_set_where(c => c.is_space())

pub table Problem | message: LogLine {
  lone_cr         | "found a lone carriage return; remove it, or end the line with LF or CR LF"
  stray_hash      | "remove the # from the name, or put a space on each side to begin a comment"
  touched_arrow   | "a mark touches the arrow; write just ->, with a space on each side"
  bad_calibration | "expected LAB/NAME -> LAB/NAME"
  bad_day         | "expected a real date, as YYYY-MM-DD, after \"on\""
}

pub data BadLine { number: Int, problem: Problem }

pub type Register {
  pub readonly calibrations: List<Calibration> = [],
  // Each lab's instruments. A name's number is its position.
  names: Map<Text, Set<Text>> = Map(),
}

// Each line is a calibration such as "national/kilogram -> acme/balance", which may go on with
// " on 2026-03-14", or else is a comment or blank.
pub fn parse(text: Str) -> Register {
  claim succeeds == every line in text.lines() { is_valid_line(line) }
  claim if succeeds { result.is_reading_of(text.lines()) }

  var register = Register {}
  lines = text.lines()
  for index, line in lines {
    // The lines so far are valid, and have been read.
    invariant every done in lines[..index] { is_valid_line(done) }
    invariant register.is_reading_of(lines[..index])

    // An editor may show a lone CR as a line break, so a comment could hide the lines after it.
    if line.trim().has('\r') { fail BadLine { number: index + 1, problem: :lone_cr } }

    if line.cut('#').0.is_blank() { continue }
    content = without_comment(line)
    calibration = register.read_calibration(content) catch problem {
      // A stray # spoils the name or the day that it's in, which may otherwise be good.
      fail BadLine {
        number: index + 1,
        problem: if content.has('#') { :stray_hash } else { problem },
      }
    }

    register.calibrations.push(calibration)
  }

  register
}

pub fn Register.lab_count(self) -> Size { @names.size }

pub fn Register.instrument_count(self) -> Int { @names.map((_, names) => names.size).sum() }

pub fn Register.find(self, full_name: Str) -> Instrument? {
  claim result == if is_valid_full_name(full_name) { @number_of(full_name) } else { none }

  // Two names never lead to one instrument.
  claim if result is some(instrument) { @full_name(instrument) == full_name }

  (lab_name, name) = try split_name(full_name)
  lab = try @names.position(lab_name)
  Instrument { lab, serial: try @names.value_at(lab).position(name) }
}

pub fn Register.lab_name(self, lab: Lab) -> Str { @names.key_at(lab) }

pub fn Register.name(self, instrument: Instrument) -> Str {
  @names.value_at(instrument.lab).key_at(instrument.serial)
}

pub fn Register.full_name(self, instrument: Instrument) -> Text {
  "{@lab_name(instrument.lab)}/{@name(instrument)}"
}

// After a calibration, only a # that stands alone begins a comment. Any other stays in the line,
// which is then refused. Cutting "SN#123" and "SN #456" short would make one instrument of two.
fn without_comment(line: Str) -> Str {
  claim result == content_of(line)

  (before, some(after)) = line.cut('#') else return line
  stands_alone =
    before.bytes.last() is some(c) and c.is_space() and (after.is_empty() or after[0].is_space())
  if stands_alone { before } else { line }
}

fn Register.read_calibration(edit self, line: Str) -> Calibration {
  claim @extends(old self)
  claim succeeds == is_valid_calibration(line)
  claim if succeeds { @reads_as(line, result) }

  (before, some(after)) = line.cut_text("->") else fail Problem.bad_calibration
  if is_mark(before.bytes.last()) or is_mark(after.bytes.first()) { fail Problem.touched_arrow }
  (name, day) = split_off_day(after.trim())
  reference = @enter(before.trim()) else fail Problem.bad_calibration
  instrument = @enter(name) else fail Problem.bad_calibration
  Calibration { reference, instrument, day }
}

// Takes "NAME" or "NAME on DAY".
fn split_off_day(target: Str) -> (Str, Day?) {
  claim succeeds == has_valid_ending(target)
  claim if succeeds {
    result.0 == first_word(target) and result.1 == day_in(target)
  }

  (name, some(rest)) = target.cut_in(spaces) else return (target, none)
  (word, date) = rest.trim().cut_in(spaces)
  if word != "on" { fail Problem.bad_calibration }
  day = days.parse((date else "").trim()) else fail Problem.bad_day
  (name, day)
}

// A mark beside the arrow could belong to it or to the name, as in "a/x-->b/y".
fn is_mark(byte: u8?) -> Bool {
  byte is some(c) and not (c.is_letter() or c.is_digit() or c.is_space())
}

fn Register.enter(edit self, full_name: Str) -> Instrument? {
  claim @extends(old self)
  claim (result is not none) == is_valid_full_name(full_name)
  claim if result is some(instrument) { @number_of(full_name) == instrument }

  (lab_name, name) = try split_name(full_name)
  @names.get_or_insert(lab_name, Set()).add(name)
  @find(full_name)
}

fn split_name(full_name: Str) -> (Str, Str)? {
  (lab_name, some(name)) = full_name.cut('/') else return none
  if is_name(lab_name) and is_name(name) { (lab_name, name) } else { none }
}

fn is_name(text: Str) -> Bool {
  claim result == is_valid_name(text)

  not text.is_empty() and text.bytes.all(c => name_bytes.has(c))
}
