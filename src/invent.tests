import ./register

type Few = Int where 1 <= it <= 40

test "made-up records can be read, and keep to the plan" (
  labs: Few,
  instruments: Few,
  calibrations: Few,
  seed: u64,
) {
  var text = ""
  write_records(Plan { labs, instruments, calibrations, seed }, line => text.add(line))
  everyone = register.parse(text)
  expect everyone.calibrations.size == calibrations
  expect everyone.lab_count() <= labs and everyone.instrument_count() <= labs * instruments
  expect everyone.find("lab1/gauge1") is not none
}
