import ./register

type Few = Int where 1 <= it <= 40

pub fn records_from(plan: Plan) -> Text {
  var text = ""
  write_records(plan, line => text.add(line))
  text
}

test "made-up records can be read, and keep to the plan" (
  labs: Few,
  instruments: Few,
  calibrations: Few,
  seed: u64,
) {
  everyone = register.parse(records_from(Plan { labs, instruments, calibrations, seed }))
  expect everyone.calibrations.size == calibrations
  expect everyone.lab_count() <= labs and everyone.instrument_count() <= labs * instruments
  expect everyone.find("lab1/gauge1") is not none
}

test "the seed decides the records" {
  expect records_from(Plan { seed: 7 }) == records_from(Plan { seed: 7 })
  expect records_from(Plan { seed: 7 }) != records_from(Plan { seed: 8 })
}
