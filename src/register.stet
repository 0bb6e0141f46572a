// Reads a file of everyone's records, and keeps the names that go with their numbers. Only the
// command sees this. A node gets just its own share.
import ./records { Calibration, Instrument, Lab }

const name_bytes = ascii_set_where(c => c is 'a'..='z' | 'A'..='Z' | '0'..='9' | '-' | '_' | '.')

pub data BadLine { number: Int }

pub type Register {
  pub readonly calibrations: List<Calibration> = [],
  // Each lab's instruments. A name's number is its position.
  names: Map<Text, Set<Text>> = Map(),
}

// Each line is a calibration such as "national/kilogram -> acme/balance", a comment or blank.
pub fn parse(text: Str) -> Register {
  var register = Register {}
  for index, line in text.lines() {
    // An editor may show a lone CR as a line break, so a comment could hide the lines after it.
    if line.trim().has('\r') { fail BadLine { number: index + 1 } }
    content = without_comment(line)
    if content.is_blank() { continue }
    calibration = register.read_calibration(content) else fail BadLine { number: index + 1 }
    register.calibrations.push(calibration)
  }

  register
}

pub fn Register.lab_count(self) -> Size { @names.size }

pub fn Register.instrument_count(self) -> Int { @names.map((_, names) => names.size).sum() }

pub fn Register.find(self, full_name: Str) -> Instrument? {
  (lab_name, name) = try split_name(full_name)
  lab = try @names.position(lab_name)
  Instrument { lab, serial: try @names.value_at(lab).position(name) }
}

pub fn Register.lab_name(self, lab: Lab) -> Str { @names.key_at(lab) }

pub fn Register.full_name(self, instrument: Instrument) -> Text {
  "{@lab_name(instrument.lab)}/{@names.value_at(instrument.lab).key_at(instrument.serial)}"
}

// After a calibration, only a # that stands alone begins a comment. Any other stays in the line,
// which is then refused. Cutting "SN#123" and "SN #456" short would make one instrument of two.
fn without_comment(line: Str) -> Str {
  (before, some(after)) = line.cut('#') else return line
  if before.is_blank() { return before }
  stands_alone = before[before.size - 1].is_space() and (after.is_empty() or after[0].is_space())
  if stands_alone { before } else { line }
}

fn Register.read_calibration(edit self, line: Str) -> Calibration? {
  (before, after) = line.cut_text("->")
  reference = try @enter(before.trim())
  instrument = try @enter((try after).trim())
  Calibration { reference, instrument }
}

fn Register.enter(edit self, full_name: Str) -> Instrument? {
  (lab_name, name) = try split_name(full_name)
  @names.get_or_insert(lab_name, Set()).add(name)
  @find(full_name)
}

fn split_name(full_name: Str) -> (Str, Str)? {
  (lab_name, some(name)) = full_name.cut('/') else return none
  if is_name(lab_name) and is_name(name) { (lab_name, name) } else { none }
}

fn is_name(text: Str) -> Bool {
  not text.is_empty() and text.bytes.all(c => name_bytes.has(c))
}
