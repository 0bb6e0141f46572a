import ./samples { a0, a1, b0, calibrations_of }

test "names are numbered as they first appear" {
  register = parse("\u{feff}# Mass\r\n\r\nnpl/kg -> acme/kg  # yearly\r\nacme/kg->npl/scale-2.b")
  expect register.calibrations == calibrations_of([(a0, b0), (b0, a1)])
  expect register.lab_count() == 2 and register.instrument_count() == 3
  expect register.full_name(a1) == "npl/scale-2.b"
  expect register.find("acme/kg") == b0
  expect register.find(each("acme/scale-2.b", "ACME/kg", "kg", "")) is none
}

test "a line that isn't a calibration is refused" {
  line = each(
    "a/x",
    "a/x ->",
    "-> a/x",
    "a -> b",
    "a/ -> b/y",
    "/x -> b/y",
    "a/x/y -> b/y",
    "a/x -> b/y -> c/z",
    "a/x y -> b/y",
  )
  expect parse("a/x -> b/y\n\n{line}\n") fails BadLine { number: 3 }
}
