test "messages are lost and repeated until the calm, and not from then on" (seed: u64) {
  var rng = random.new(seed)
  expect Faults { loss: 100 }.travel_times(59s, edit rng).is_empty()
  expect Faults { loss: 0, repeat: 100 }.travel_times(59s, edit rng).size == 2

  times = Faults { loss: 100, repeat: 100, delay: 1h }.travel_times(60s, edit rng)
  expect times is [time] and 5ms <= time <= 50ms
}

test "labs crash until the calm, and not from then on" (seed: u64) {
  var rng = random.new(seed)
  expect Faults { crash: 100 }.crash_point(59s, edit rng) is not none
  expect Faults { crash: 100 }.crash_point(60s, edit rng) is none
}
