fn is_real(year: Int, month: Int, day: Int) -> Bool {
  is_leap = year % 4 == 0 and (year % 100 != 0 or year % 400 == 0)
  lengths = [31, if is_leap { 29 } else { 28 }, 31, 30, 31, 30, 31, 31, 30, 31, 30, 31]
  year >= 1 and 1 <= month <= 12 and 1 <= day <= lengths[month - 1]
}

test "just the real days are read, each one after the last, and are written back the same" {
  var next = Int(first_day)
  for year in 0..=9999 {
    for month in 0..=13 {
      for day in 0..=32 {
        text = "{year.zero_pad(4)}-{month.zero_pad(2)}-{day.zero_pad(2)}"
        if is_real(year, month, day) {
          expect parse(text) is some(found) and found == next and format(found) == text
          next += 1
        } else {
          expect parse(text) is none
        }
      }
    }
  }
}

test "a day in any other form is refused" {
  text = each(
    "",
    "2026-3-1",
    "2026-03-1",
    "26-03-01",
    "20260301",
    "2026/03/01",
    "01-03-2026",
    "+026-03-01",
    "-026-03-01",
    "2026-+3-01",
    "2026-03- 1",
    "10000-01-01",
    " 2026-03-01",
    "2026-03-01 ",
    "2026-03-01T00:00:00Z",
  )
  expect parse(text) is none
}
