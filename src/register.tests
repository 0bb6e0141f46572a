import ./samples { a0, a1, b0, calibrations_of }

test "names are numbered as they first appear" {
  register = parse("\u{feff}# Mass\r\n\r\nnpl/kg -> acme/kg  # yearly\r\nacme/kg->npl/scale-2.b")
  expect register.calibrations == calibrations_of([(a0, b0), (b0, a1)])
  expect register.lab_count() == 2 and register.instrument_count() == 3
  expect register.full_name(a1) == "npl/scale-2.b"
  expect register.find("acme/kg") == b0
  expect register.find(each("acme/scale-2.b", "ACME/kg", "kg", "")) is none
}

test "a line that isn't a calibration is refused" {
  line = each(
    "a/x",
    "a/x ->",
    "-> a/x",
    "a -> b",
    "a/ -> b/y",
    "/x -> b/y",
    "a/x/y -> b/y",
    "a/x -> b/y -> c/z",
    "a/x y -> b/y",
  )
  expect parse("a/x -> b/y\n\n{line}\n") fails BadLine { number: 3, problem: :bad_calibration }
}

test "a calibration may give its day, and a pair may have several" {
  (gap, ending) = (each(" ", "\t", " \t "), each("", " ", " # on 2020-01-01"))
  text = "a/x -> b/y{gap}on{gap}2026-03-14{ending}\na/x -> b/y{ending}\na/x->b/y on 0001-01-01"
  expect parse(text).calibrations == [
    Calibration { reference: a0, instrument: b0, day: days.parse("2026-03-14") },
    Calibration { reference: a0, instrument: b0, day: none },
    Calibration { reference: a0, instrument: b0, day: days.first_day },
  ]
}

test "a lab or an instrument may be named on" {
  register = parse("on/on -> on/2026-03-14 on 2026-03-15\non/on -> b/on")
  expect register.full_name(a1) == "on/2026-03-14" and register.full_name(b0) == "b/on"
  expect register.calibrations.map(each => each.day) == [days.parse("2026-03-15"), none]
}

test "a missing or bad day is refused as one" {
  day = each(
    "",
    " ",
    " # 2026-03-14",
    " 2026-02-29",
    " 0000-12-31",
    " 2026-3-14",
    " 2026-03-14 yearly",
    " 2026-03-14 on 2026-03-15",
  )
  name = each("b/y", "b")
  expect parse("a/x -> b/y\na/x -> {name} on{day}") fails BadLine { number: 2, problem: :bad_day }
}

test "a day that isn't set off by on is refused" {
  line = each(
    "a/x -> b/y 2026-03-14",
    "a/x -> b/y on2026-03-14",
    "a/x -> b/yon 2026-03-14",
    "a/x -> b/y ON 2026-03-14",
    "a/x -> b/y z on 2026-03-14",
    "a/x -> on 2026-03-14",
    "a/x on 2026-03-14 -> b/y",
  )
  expect parse(line) fails BadLine { number: 1, problem: :bad_calibration }
}

test "a comment is a whole line, or follows a # that stands alone" {
  comment = each("#", "#a/x -> c/z", " \t## Mass")
  ending = each(" #", "\t#\tyearly", "  # SN#123 -> c/z")
  register = parse("{comment}\na/x -> b/y{ending}\n")
  expect register.calibrations == calibrations_of([(a0, b0)])
  expect register.full_name(b0) == "b/y"
}

test "a # that may be part of a name is refused" {
  line = each(
    "a/x -> b/SN#123",
    "a/x -> b/SN #123",
    "a/x -> b/SN# 123",
    "a/x -> b/SN#",
    "a/x -> b/SN#123 # yearly",
    "a/x -> b/#123",
    "a/x -> b#2/y",
    "a/SN#123 -> b/y",
    "a/x -> b/y on 2026-03-14#yearly",
    "a/x -> b on 2026-03-14#yearly",
  )
  expect parse("a/x -> b/y\n{line}\n") fails BadLine { number: 2, problem: :stray_hash }
}

test "a comment can't hide lines that end with a lone CR" {
  hidden = each("# Mass\ra/x -> c/z", "b/y -> c/z # yearly\ra/x -> d/w\r")
  expect parse("a/x -> b/y\n{hidden}") fails BadLine { number: 2, problem: :lone_cr }
  expect parse("a/x -> b/y # yearly\r").calibrations == calibrations_of([(a0, b0)])
}

test "a name may have ASCII letters, digits, -, _ and ., and nothing else" {
  allowed = "abcdefghijklmnopqrstuvwxyzABCDEFGHIJKLMNOPQRSTUVWXYZ0123456789-_."
  for code in 0..256 {
    char = "{Char(u8(code))}"
    for full_name in ["b/y{char}z", "b{char}c/y"] {
      if allowed.contains(char) {
        expect parse("a/x -> {full_name}").full_name(b0) == full_name
      } else {
        expect parse("a/x -> {full_name}") fails BadLine { .. }
      }
    }
  }
}

test "however the arrow is drawn, no part of it ends up in a name" {
  var marks: List<Text> = [""]
  for c in u8('!')..='~' {
    if not c.is_letter() and not c.is_digit() { marks.push("{Char(c)}") }
  }

  (left_gap, right_gap) = (each("", " "), each("", " "))
  for left in marks {
    for right in marks {
      arrow = "{left}->{right}"
      line = "a/x{left_gap}{arrow}{right_gap}b/y"
      if arrow == "->" {
        expect parse(line).full_name(a0) == "a/x" and parse(line).full_name(b0) == "b/y"
      } else {
        problem: Problem = if arrow.has('#') { :stray_hash } else { :touched_arrow }
        expect parse(line) fails BadLine { number: 1, problem }
      }
    }
  }
}

test "a name may begin or end with a mark, if a space parts it from the arrow" {
  mark = each("-", "_", ".")
  register = parse("a/x{mark} -> {mark}b/y")
  expect register.full_name(a0) == "a/x{mark}" and register.full_name(b0) == "{mark}b/y"
}

// These are easy to confuse with each other, or with the arrow.
table Word   | spelling: Str {
  lower_case | "sn"
  upper_case | "SN"
  one        | "sn1"
  zero_one   | "sn01"
  dotted     | "sn.1"
  dashed     | "sn-"
}

table Gap | spelling: Str {
  tight   | ""
  space   | " "
  wide    | " \t "
}

table Ending | spelling: Str {
  lf         | "\n"
  cr_lf      | "\r\n"
  remark     | " # sn/sn -> sn/SN\n"
  filler     | "\n\n#sn/sn -> SN/sn\n \t\r\n"
}

data Line { reference: (Word, Word), instrument: (Word, Word), gap: Gap, ending: Ending }

fn spell(name: (Word, Word)) -> Text { "{name.0.spelling}/{name.1.spelling}" }

test "records read back as they were written" (lines: List<Line>) {
  var text = "", written = List<(Text, Text)>()
  for line in lines {
    (reference, instrument, gap) =
      (spell(line.reference), spell(line.instrument), line.gap.spelling)
    before_arrow = if gap.is_empty() and reference.ends_with("-") { " " } else { gap }
    text.add("{gap}{reference}{before_arrow}->{gap}{instrument}{gap}{line.ending.spelling}")
    written.push((reference, instrument))
  }

  register = parse(text)
  expect written == register.calibrations.map(each => {
    (register.full_name(each.reference), register.full_name(each.instrument))
  })

  // One name is one instrument, wherever it appears.
  for at, calibration in register.calibrations {
    expect register.find(written[at].0) == calibration.reference
    expect register.find(written[at].1) == calibration.instrument
  }

  names = lines.flat_map(line => [line.reference, line.instrument])
  expect register.instrument_count() == Set.of(names).size
  expect register.lab_count() == Set.of(names.map(name => name.0)).size
}
