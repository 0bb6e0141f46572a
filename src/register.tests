import ./samples { a0, a1, b0, calibrations_of }

test "names are numbered as they first appear" {
  register = parse("\u{feff}# Mass\r\n\r\nnpl/kg -> acme/kg  # yearly\r\nacme/kg->npl/scale-2.b")
  expect register.calibrations == calibrations_of([(a0, b0), (b0, a1)])
  expect register.lab_count() == 2 and register.instrument_count() == 3
  expect register.full_name(a1) == "npl/scale-2.b"
  expect register.find("acme/kg") == b0
  expect register.find(each("acme/scale-2.b", "ACME/kg", "kg", "")) is none
}

test "a line that isn't a calibration is refused" {
  line = each(
    "a/x",
    "a/x ->",
    "-> a/x",
    "a -> b",
    "a/ -> b/y",
    "/x -> b/y",
    "a/x/y -> b/y",
    "a/x -> b/y -> c/z",
    "a/x y -> b/y",
  )
  expect parse("a/x -> b/y\n\n{line}\n") fails BadLine { number: 3 }
}

test "a comment is a whole line, or follows a # that stands alone" {
  comment = each("#", "#a/x -> c/z", " \t## Mass")
  ending = each(" #", "\t#\tyearly", "  # SN#123 -> c/z")
  register = parse("{comment}\na/x -> b/y{ending}\n")
  expect register.calibrations == calibrations_of([(a0, b0)])
  expect register.full_name(b0) == "b/y"
}

test "a # that may be part of a name is refused" {
  line = each(
    "a/x -> b/SN#123",
    "a/x -> b/SN #123",
    "a/x -> b/SN# 123",
    "a/x -> b/SN#",
    "a/x -> b/SN#123 # yearly",
    "a/x -> b/#123",
    "a/x -> b#2/y",
    "a/SN#123 -> b/y",
  )
  expect parse("a/x -> b/y\n{line}\n") fails BadLine { number: 2 }
}

test "a comment can't hide lines that end with a lone CR" {
  hidden = each("# Mass\ra/x -> c/z", "b/y -> c/z # yearly\ra/x -> d/w\r")
  expect parse("a/x -> b/y\n{hidden}") fails BadLine { number: 2 }
  expect parse("a/x -> b/y # yearly\r").calibrations == calibrations_of([(a0, b0)])
}
