import ./register

type Few = Int where 1 <= it <= 40

test "made-up records can be read, and keep to the plan" (
  labs: Few,
  instruments: Few,
  calibrations: Few,
  seed: u64,
) {
  var text = ""
  write_records(Plan { labs, instruments, calibrations, seed }, line => text.add(line))
  everyone = register.parse(text)
  expect everyone.calibrations.size == calibrations
  expect everyone.lab_count() <= labs and everyone.instrument_count() <= labs * instruments
  expect everyone.find("lab1/gauge1") is not none
}

fn records_from(seed: u64) -> Text {
  var text = ""
  write_records(Plan { seed }, line => text.add(line))
  text
}

test "the seed decides the records" {
  expect records_from(7) == records_from(7) and records_from(7) != records_from(8)
}
