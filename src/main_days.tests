// What days do to a recall, with --since and without it.
import server/scenarios
import ./main { output_of, refusal_of }

with scenarios

// Without --since

test "without --since, days limit nothing" {
  input =
    "a/std -> b/x on 2026-05-01\nb/x -> c/x on 2020-01-01\nc/x -> a/y\nd/t -> c/t on 2026-01-01\n"
  expect output_of("run - a/std", input) == """
    Rechecked 4 of 6 on record:
       0.284s  a/std
       2.268s  b/x
       2.386s  c/x
       3.159s  a/y
    Messages: 6 sent, 2 retried, 2 lost, 1 repeated
    Crashes: 1, of which 0 interrupted a recheck
    a announced completion at 3.640s

    """
}

test "without --since, the last in a queue takes the place of each one that leaves" {
  input = """
    a/std -> a/p
    a/std -> a/q
    a/std -> a/r
    a/std -> a/s
    a/std -> a/t
    a/p -> a/u
    a/t -> a/v

    """
  expect output_of("run - a/std --calm-after 0s", input) == """
    Rechecked 8 of 8 on record:
       0.367s  a/std
       0.651s  a/p
       0.959s  a/t
       1.185s  a/u
       1.549s  a/v
       1.663s  a/s
       1.745s  a/r
       1.966s  a/q
    Messages: 0 sent, 0 retried, 0 lost, 0 repeated
    Crashes: 0, of which 0 interrupted a recheck
    a announced completion at 1.966s

    """
}

test "without --since, days don't change the order of a lab's rechecks" {
  input = """
    a/std -> a/v on 2026-01-03
    a/std -> a/w on 2026-01-01
    a/std -> a/x on 2026-01-04
    a/std -> a/y on 2026-01-02
    a/y -> a/z

    """
  expect output_of("run - a/std --calm-after 0", input) == """
    Rechecked 6 of 6 on record:
       0.367s  a/std
       0.651s  a/v
       0.959s  a/y
       1.185s  a/x
       1.549s  a/z
       1.663s  a/w
    Messages: 0 sent, 0 retried, 0 lost, 0 repeated
    Crashes: 0, of which 0 interrupted a recheck
    a announced completion at 1.663s

    """
}

// What --since recalls

test "a dated calibration passes the recall on only from its reference's day on" {
  input = """
    national/kg -> east/weights on 2026-02-28
    national/kg -> north/weights on 2026-03-01 # on the day itself
    national/kg -> south/weights on 2026-06-10
    east/weights -> bakery/scale on 2026-09-01
    north/weights -> pharmacy/balance on 2026-03-01
    south/weights -> dairy/scale on 2026-06-09
    south/weights -> mill/scale on 2026-07-01

    """
  expect output_of("run - national/kg --since 2026-03-01 --list", input) == """
    mill/scale since 2026-07-01
    national/kg since 2026-03-01
    north/weights since 2026-03-01
    pharmacy/balance since 2026-03-01
    south/weights since 2026-06-10

    """
}

test "an undated calibration passes on its reference's day" {
  input = """
    a/std -> b/x on 2026-05-01
    b/x -> c/x
    c/x -> d/old on 2026-04-30
    c/x -> d/new on 2026-05-01
    a/std -> e/x on 2026-08-01
    a/std -> e/x
    e/x -> f/x on 2026-01-02
    a/std -> g/x on 2025-12-31
    g/x -> h/x

    """
  expect output_of("run - a/std --since 2026-01-01 --list", input) == """
    a/std since 2026-01-01
    b/x since 2026-05-01
    c/x since 2026-05-01
    d/new since 2026-05-01
    e/x since 2026-01-01
    f/x since 2026-01-02

    """
}

test "the standard is rechecked even if nothing else is, and nobody is alarmed" {
  expect output_of("run - a/std --since 9999-12-31", input: "a/std -> b/x on 9999-12-30\n") == """
    Rechecked 1 of 2 on record:
       0.284s  a/std since 9999-12-31
    Messages: 0 sent, 0 retried, 0 lost, 0 repeated
    Crashes: 0, of which 0 interrupted a recheck
    a announced completion at 0.284s

    """
}

test "the earliest day that passes the recall on counts, and nothing clears it" {
  input = """
    a/std -> b/x on 2025-02-28
    a/std -> b/x on 2023-02-28
    a/std -> b/x on 2024-02-29
    a/good -> b/x on 2025-06-01
    b/x -> c/x on 2024-02-28
    b/x -> c/y on 2026-01-01

    """
  expect output_of("run - a/std --since 2024-01-01 --list", input) == """
    a/std since 2024-01-01
    b/x since 2024-02-29
    c/y since 2026-01-01

    """
}

test "an earlier day that comes by a longer path recalls more" {
  input = """
    a/std -> hub/w on 2026-09-01
    hub/w -> late/x on 2026-10-01
    hub/w -> early/x on 2026-05-01
    hub/w -> never/x on 2026-03-31
    early/x -> early/y on 2026-05-02
    early/y -> hub/w on 2026-06-01
    early/y -> a/std on 2026-06-02
    late/x -> end/x on 2026-04-20
    hub/w -> late/x on 2026-04-15
    a/std -> b/x on 2026-02-01
    b/x -> c/x on 2026-02-15
    c/x -> d/x on 2026-03-01
    d/x -> hub/w on 2026-04-01

    """
  command = "run - a/std --since 2026-01-01 --list --loss 50 --repeat 50 --crash 20 --seed 7"
  expect output_of(command, input) == """
    a/std since 2026-01-01
    b/x since 2026-02-01
    c/x since 2026-02-15
    d/x since 2026-03-01
    early/x since 2026-05-01
    early/y since 2026-05-02
    end/x since 2026-04-20
    hub/w since 2026-04-01
    late/x since 2026-04-15

    """
}

test "the earliest of several working standards gives a loop its day" {
  input = """
    lab1/g -> lab2/g
    lab2/g -> lab3/g
    lab3/g -> lab2/g
    lab3/g -> end/x on 2026-01-02
    maker/std -> maker/w1 on 2026-01-02
    maker/w1 -> lab1/g
    maker/std -> maker/w2 on 2026-01-03
    maker/w2 -> lab2/g
    maker/std -> maker/w3 on 2026-01-04
    maker/w3 -> lab3/g
    maker/std -> maker/spare on 2026-01-01

    """
  expect output_of("run - maker/std --since 2026-01-01 --list", input) == """
    end/x since 2026-01-02
    lab1/g since 2026-01-02
    lab2/g since 2026-01-02
    lab3/g since 2026-01-02
    maker/spare since 2026-01-01
    maker/std since 2026-01-01
    maker/w1 since 2026-01-02
    maker/w2 since 2026-01-03
    maker/w3 since 2026-01-04

    """
}

// The order of the work with --since

test "a lab rechecks its earliest days first, and ties in a fixed mixed order" {
  input = """
    a/std -> a/late on 2026-09-01
    a/std -> a/p on 2026-05-01
    a/std -> a/q on 2026-05-01
    a/std -> a/r on 2026-05-01
    a/std -> a/s on 2026-05-01
    a/std -> a/early on 2026-02-01
    a/early -> a/next

    """
  expect output_of("run - a/std --calm-after 0s --since 2026-01-01", input) == """
    Rechecked 8 of 8 on record:
       0.367s  a/std since 2026-01-01
       0.651s  a/early since 2026-02-01
       0.959s  a/next since 2026-02-01
       1.185s  a/p since 2026-05-01
       1.549s  a/r since 2026-05-01
       1.663s  a/s since 2026-05-01
       1.745s  a/q since 2026-05-01
       1.966s  a/late since 2026-09-01
    Messages: 0 sent, 0 retried, 0 lost, 0 repeated
    Crashes: 0, of which 0 interrupted a recheck
    a announced completion at 1.966s

    """
}

test "an earlier day that comes after a recheck is passed on without another" {
  input = """
    a/std -> b/w on 2026-06-01
    a/std -> a/y
    a/y -> b/w on 2026-02-01
    b/w -> c/x

    """
  expect output_of("run - a/std --calm-after 0s --seed 6 --trace --since 2026-01-01", input) == """
       0.395s  rechecked a/std
       0.395s  sent notice to b about a/std since 2026-01-01
       0.443s  received notice to b about a/std since 2026-01-01
       0.443s  b took a as its parent
       0.556s  rechecked b/w
       0.556s  sent notice to c about b/w since 2026-06-01
       0.569s  received notice to c about b/w since 2026-06-01
       0.569s  c took b as its parent
       0.639s  rechecked c/x
       0.639s  sent ack from c about b/w since 2026-06-01
       0.646s  received ack from c about b/w since 2026-06-01
       0.646s  sent ack from b about a/std since 2026-01-01
       0.688s  received ack from b about a/std since 2026-01-01
       0.841s  rechecked a/y
       0.841s  sent notice to b about a/y since 2026-01-01
       0.890s  received notice to b about a/y since 2026-01-01
       0.890s  b took a as its parent
       0.890s  sent notice to c about b/w since 2026-02-01
       0.938s  received notice to c about b/w since 2026-02-01
       0.938s  sent ack from c about b/w since 2026-02-01
       0.956s  received ack from c about b/w since 2026-02-01
       0.956s  sent ack from b about a/y since 2026-01-01
       0.973s  received ack from b about a/y since 2026-01-01
       0.973s  a announced completion
    Rechecked 4 of 4 on record:
       0.395s  a/std since 2026-01-01
       0.556s  b/w since 2026-02-01
       0.639s  c/x since 2026-02-01
       0.841s  a/y since 2026-01-01
    Messages: 8 sent, 0 retried, 0 lost, 0 repeated
    Crashes: 0, of which 0 interrupted a recheck
    a announced completion at 0.973s

    """
}

// The option, and what it prints

test "--since ends each row and each line about a message with a day" (seed: u64) {
  input = "a/x -> b/y on 2026-05-01\nb/y -> c/z\n"
  command = "run - a/x --trace --loss 40 --repeat 30 --crash 20 --seed {seed}"
  var expected = ""
  for line in output_of(command, input).lines() {
    has_day = line.contains(" about ") or line.words().count() == 2
    day = if line.ends_with("a/x") { "0001-01-01" } else { "2026-05-01" }
    expected.add(if has_day { "{line} since {day}\n" } else { "{line}\n" })
  }

  expect output_of("{command} --since 0001-01-01", input) == expected
}

test "a bad day after --since is refused" {
  day = each("2026-3-1", "2100-02-29", "0000-12-31", "10000-01-01", "2026-03-01T00:00:00Z", "")
  input = "a/std -> b/x on 2026-05-01\n"
  expect refusal_of("run - a/std --since {day}", input).contains("--since")
}
