test "messages are lost and repeated until the calm, and not from then on" (seed: u64) {
  var rng = random.new(seed)
  expect Faults { loss: 100 }.travel_times(59s, edit rng).is_empty()
  expect Faults { loss: 0, repeat: 100 }.travel_times(59s, edit rng).size == 2

  times = Faults { loss: 100, repeat: 100, delay: 1h }.travel_times(60s, edit rng)
  expect times is [time] and 5ms <= time <= 50ms
}

test "labs crash until the calm, and not from then on" (seed: u64) {
  var rng = random.new(seed)
  expect Faults { crash: 100 }.crash_point(59s, edit rng) is not none
  expect Faults { crash: 100 }.crash_point(60s, edit rng) is none
}

test "by default, every kind of fault strikes for the first 60 s" {
  expect Faults {} == Faults { loss: 20, repeat: 10, delay: 500ms, crash: 5, calm_after: 60s }
}

// Of 20,000 draws. Chance would put a count 300 out less than once in 10,000 times.
fn is_near(count: Int, percent: Int) -> Bool { (count - 200 * percent).abs() <= 300 }

test "each fault is as common as was asked for" {
  faults = Faults { loss: 20, repeat: 50, crash: 30 }
  var rng = random.new(1)
  copies = List.filled_by(20_000, _ => faults.travel_times(0s, edit rng).size)
  expect is_near(copies.count(n => n == 0), 20) and is_near(copies.count(n => n == 2), 40)

  points = List.filled_by(20_000, _ => faults.crash_point(0s, edit rng))
  for point in CrashPoint.all { expect is_near(points.count(drawn => drawn == point), 15) }
}

test "a message takes 5 to 50 ms, and up to the delay more until the calm" {
  (now, longest) = each((59s, 150ms), (60s, 50ms))
  faults = Faults { loss: 0, delay: 100ms }
  var rng = random.new(1), times = List<Duration>()
  for _ in 0..2000 { times += faults.travel_times(now, edit rng) }
  expect times.min() == 5ms and times.max() == longest
}
