// What days do to a recall, with --since and without it.
import server/scenarios
import ./main { output_of, refusal_of }

with scenarios

// Without --since

test "without --since, days limit nothing" {
  input =
    "a/std -> b/x on 2026-05-01\nb/x -> c/x on 2020-01-01\nc/x -> a/y\nd/t -> c/t on 2026-01-01\n"
  expect output_of("run - a/std", input) == """
    Rechecked 4 of 6 on record:
       0.284s  a/std
       2.268s  b/x
       2.386s  c/x
       3.159s  a/y
    Messages: 6 sent, 2 retried, 2 lost, 1 repeated
    Crashes: 1, of which 0 interrupted a recheck
    a announced completion at 3.640s

    """
}

test "without --since, days don't change the order of a lab's rechecks" {
  input = """
    a/std -> a/v on 2026-01-03
    a/std -> a/w on 2026-01-01
    a/std -> a/x on 2026-01-04
    a/std -> a/y on 2026-01-02
    a/y -> a/z

    """
  expect output_of("run - a/std --calm-after 0", input) == """
    Rechecked 6 of 6 on record:
       0.367s  a/std
       0.651s  a/v
       0.959s  a/y
       1.185s  a/x
       1.549s  a/z
       1.663s  a/w
    Messages: 0 sent, 0 retried, 0 lost, 0 repeated
    Crashes: 0, of which 0 interrupted a recheck
    a announced completion at 1.663s

    """
}

// What --since recalls

test "a dated calibration passes the recall on only from its reference's day on" {
  input = """
    national/kg -> east/weights on 2026-02-28
    national/kg -> north/weights on 2026-03-01 # on the day itself
    national/kg -> south/weights on 2026-06-10
    east/weights -> bakery/scale on 2026-09-01
    north/weights -> pharmacy/balance on 2026-03-01
    south/weights -> dairy/scale on 2026-06-09
    south/weights -> mill/scale on 2026-07-01

    """
  expect output_of("run - national/kg --since 2026-03-01 --list", input) == """
    mill/scale since 2026-07-01
    national/kg since 2026-03-01
    north/weights since 2026-03-01
    pharmacy/balance since 2026-03-01
    south/weights since 2026-06-10

    """
}

test "an undated calibration passes on its reference's day" {
  input = """
    a/std -> b/x on 2026-05-01
    b/x -> c/x
    c/x -> d/old on 2026-04-30
    c/x -> d/new on 2026-05-01
    a/std -> e/x on 2026-08-01
    a/std -> e/x
    e/x -> f/x on 2026-01-02
    a/std -> g/x on 2025-12-31
    g/x -> h/x

    """
  expect output_of("run - a/std --since 2026-01-01 --list", input) == """
    a/std since 2026-01-01
    b/x since 2026-05-01
    c/x since 2026-05-01
    d/new since 2026-05-01
    e/x since 2026-01-01
    f/x since 2026-01-02

    """
}

test "the standard is rechecked even if nothing else is, and nobody is alarmed" {
  expect output_of("run - a/std --since 9999-12-31", input: "a/std -> b/x on 9999-12-30\n") == """
    Rechecked 1 of 2 on record:
       0.284s  a/std since 9999-12-31
    Messages: 0 sent, 0 retried, 0 lost, 0 repeated
    Crashes: 0, of which 0 interrupted a recheck
    a announced completion at 0.284s

    """
}

test "the earliest day that passes the recall on counts, and nothing clears it" {
  input = """
    a/std -> b/x on 2025-02-28
    a/std -> b/x on 2023-02-28
    a/std -> b/x on 2024-02-29
    a/good -> b/x on 2025-06-01
    b/x -> c/x on 2024-02-28
    b/x -> c/y on 2026-01-01

    """
  expect output_of("run - a/std --since 2024-01-01 --list", input) == """
    a/std since 2024-01-01
    b/x since 2024-02-29
    c/y since 2026-01-01

    """
}

test "an earlier day that comes by a longer path recalls more" {
  input = """
    a/std -> hub/w on 2026-09-01
    hub/w -> late/x on 2026-10-01
    hub/w -> early/x on 2026-05-01
    hub/w -> never/x on 2026-03-31
    early/x -> early/y on 2026-05-02
    early/y -> hub/w on 2026-06-01
    early/y -> a/std on 2026-06-02
    late/x -> end/x on 2026-04-20
    hub/w -> late/x on 2026-04-15
    a/std -> b/x on 2026-02-01
    b/x -> c/x on 2026-02-15
    c/x -> d/x on 2026-03-01
    d/x -> hub/w on 2026-04-01

    """
  command = "run - a/std --since 2026-01-01 --list --loss 50 --repeat 50 --crash 20 --seed 7"
  expect output_of(command, input) == """
    a/std since 2026-01-01
    b/x since 2026-02-01
    c/x since 2026-02-15
    d/x since 2026-03-01
    early/x since 2026-05-01
    early/y since 2026-05-02
    end/x since 2026-04-20
    hub/w since 2026-04-01
    late/x since 2026-04-15

    """
}

test "the earliest of several working standards gives a loop its day" {
  input = """
    lab1/g -> lab2/g
    lab2/g -> lab3/g
    lab3/g -> lab2/g
    lab3/g -> end/x on 2026-01-02
    maker/std -> maker/w1 on 2026-01-02
    maker/w1 -> lab1/g
    maker/std -> maker/w2 on 2026-01-03
    maker/w2 -> lab2/g
    maker/std -> maker/w3 on 2026-01-04
    maker/w3 -> lab3/g
    maker/std -> maker/spare on 2026-01-01

    """
  expect output_of("run - maker/std --since 2026-01-01 --list", input) == """
    end/x since 2026-01-02
    lab1/g since 2026-01-02
    lab2/g since 2026-01-02
    lab3/g since 2026-01-02
    maker/spare since 2026-01-01
    maker/std since 2026-01-01
    maker/w1 since 2026-01-02
    maker/w2 since 2026-01-03
    maker/w3 since 2026-01-04

    """
}

// The option, and what it prints

test "--since ends each row and each line about a message with a day" (seed: u64) {
  input = "a/x -> b/y on 2026-05-01\nb/y -> c/z\n"
  command = "run - a/x --trace --loss 40 --repeat 30 --crash 20 --seed {seed}"
  var expected = ""
  for line in output_of(command, input).lines() {
    has_day = line.contains(" about ") or line.words().count() == 2
    day = if line.ends_with("a/x") { "0001-01-01" } else { "2026-05-01" }
    expected.add(if has_day { "{line} since {day}\n" } else { "{line}\n" })
  }

  expect output_of("{command} --since 0001-01-01", input) == expected
}

test "a bad day after --since is refused" {
  day = each("2026-3-1", "2100-02-29", "0000-12-31", "10000-01-01", "2026-03-01T00:00:00Z", "")
  input = "a/std -> b/x on 2026-05-01\n"
  expect refusal_of("run - a/std --since {day}", input).contains("--since")
}
