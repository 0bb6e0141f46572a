// These tests run the real main on a simulated machine.
import server/scenarios { CommandResult, run_command }

with scenarios

const mass: Str = embed "../examples/mass.txt"
const readme: Str = embed "../README.md"

// Runs one command on a new machine, with `input` on standard input and `file` in records.txt.
fn result_of(command: Str, input: [u8] = [], file: [u8] = []) -> CommandResult {
  var result = CommandResult {}
  scenarios.run(main, autostart: false, files: [("mass.txt", mass), ("records.txt", file)], () => {
    result = run_command(command, input)
  })

  result
}

// What a command prints. It has to succeed, with nothing on standard error.
fn output_of(command: Str, input: [u8] = [], file: [u8] = []) -> Text {
  result = result_of(command, input, file)
  expect result.exit_code == 0 and result.stderr == ""
  result.stdout
}

// Why a command is refused. It has to exit with 2, and print only that line, on standard error.
fn refusal_of(command: Str, input: [u8] = [], file: [u8] = []) -> Text {
  result = result_of(command, input, file)
  reason = result.stderr.trim_prefix("recall: ").trim_suffix("\n")
  expect result == CommandResult { exit_code: 2, stderr: "recall: {reason}\n" }
  reason
}

// The instruments in a summary, in the order of their rechecks.
fn rechecked_in_order(summary: Str) -> List<Str> {
  lines = summary.lines()
  lines[1..lines.size - 3].filter_map(line => line.words().get(1))
}

test "a trace shows each event, and the summary counts them" {
  expect output_of("run - a/x --trace --seed 8 --crash 25 --repeat 30", input: "a/x -> b/y") == """
       0.322s  rechecked a/x
       0.322s  sent notice to b about a/x
       0.322s  repeated notice to b about a/x
       0.580s  received notice to b about a/x
       0.580s  b took a as its parent
       0.658s  received notice to b about a/x
       1.009s  rechecked b/y
       1.009s  sent ack from b about a/x
       1.009s  lost ack from b about a/x
       1.322s  retried notice to b about a/x
       1.525s  received notice to b about a/x
       1.525s  sent ack from b about a/x
       1.680s  received ack from b about a/x
       1.680s  a announced completion
       1.680s  a crashed after saving
       3.734s  a restarted
    Rechecked 2 of 2 on record:
       0.322s  a/x
       1.009s  b/y
    Messages: 3 sent, 1 retried, 1 lost, 1 repeated
    Crashes: 1, of which 0 interrupted a recheck
    a announced completion at 1.680s

    """
}

test "README.md shows what the example prints" {
  (_, some(rest)) = readme.cut_text("$ tmp/main run examples/mass.txt national/kilogram\n")
    else panic("README.md has the example")
  shown = rest.cut_text("\n\n").0.lines().map(line => "{line.trim_prefix("    ")}\n").join("")
  expect output_of("run mass.txt national/kilogram") == shown
}

test "the summary agrees with the trace, and is the same without it" (seed: u64) {
  command = "run mass.txt national/kilogram --loss 40 --repeat 30 --crash 20 --seed {seed}"
  summary = output_of(command)
  events = output_of("{command} --trace").strip_suffix(summary)
    else panic("a traced run ends with the same summary")

  var expected = "Rechecked 7 of 9 on record:\n", counts = Map<Text, Int>(), announced_at = ""
  for word in ["sent", "retried", "lost", "repeated", "crashed", "interrupted"] {
    counts[word] = events.count(" {word} ")
  }

  for line in events.lines() {
    if line.contains(" rechecked ") { expected.add("{line.replace("rechecked ", "")}\n") }
    if line.words().list() is [time, "national", "announced", _] { announced_at.add(time) }
  }

  expected.add("Messages: {counts["sent"]} sent, {counts["retried"]} retried, ")
  expected.add("{counts["lost"]} lost, {counts["repeated"]} repeated\n")
  expected.add(
    "Crashes: {counts["crashed"]}, of which {counts["interrupted"]} interrupted a recheck\n"
  )
  expect summary == "{expected}national announced completion at {announced_at}\n"
}

test "the example's recalls list just what traces back" (seed: u64) {
  (standard, others) = each(
    (
      "national/kilogram",
      "national/check-weight north/weights pharmacy/balance pharmacy/pipette south/comparator south/weights",
    ),
    ("national/thermometer", "bakery/oven-probe pharmacy/pipette"),
    ("pharmacy/pipette", ""),
  )
  summary = output_of("run mass.txt {standard} --seed {seed}")
  listed = rechecked_in_order(summary)
  expect listed[0] == standard and listed[1..].sorted().join(" ") == others
  expect summary.lines().last() is some(line)
    and line.starts_with("{standard.cut('/').0} announced completion")
}

test "an interrupted recheck is shown, and is listed once when it's finished" {
  command = "run - a/x --trace --seed 6 --crash 25 --repeat 30"
  lines = output_of(command, input: "a/x -> b/y").lines()
  expect lines[0] == "   0.473s  a crashed before saving"
  expect lines[1] == "   0.473s  interrupted the recheck of a/x"
  expect lines.count(line => line.ends_with("s  a/x")) == 1
  expect lines.has("Crashes: 7, of which 1 interrupted a recheck")
}

test "--list sorts by lab and then by name, and comes after any trace" {
  input = """
    north/kg -> north-east/w on 2026-05-01
    north-east/w -> north/w2 on 2020-01-01
    north/w2 -> north/w10
    north/w10 -> West/w on 2019-01-01
    other/t -> West/t on 2026-06-01

    """
  list = "West/w\nnorth/kg\nnorth/w10\nnorth/w2\nnorth-east/w\n"
  expect output_of("run - north/kg --list", input) == list
  trace = output_of("run - north/kg --trace", input).cut_text("Rechecked").0
  expect output_of("run - north/kg --list --trace", input) == "{trace}{list}"
}

test "invent prints as many calibrations as were asked for" {
  expect output_of("invent --labs 1 --instruments 1 --calibrations 2")
    == "lab1/gauge1 -> lab1/gauge1\n".repeat(2)
}

test "bad input is refused" {
  expect refusal_of("run missing a/x") == "\"missing\": no such file or folder"
  expect refusal_of("run mass.txt north/kilogram") == "the records don't mention north/kilogram"
  expect refusal_of("run - a/x", input: "a/x -> b/y\nb/y c/z\n")
    == "line 2: expected LAB/NAME -> LAB/NAME"
  expect refusal_of("run - a/x --loss 101") == "--loss must be 0 to 100 (see --help)"
}

test "a bad day in the records is refused" {
  options = each("", " --list", " --since 2026-01-01")
  expect refusal_of(
    "run - a/std{options}",
    input: "a/std -> b/x on 2000-02-29\nb/x -> c/x on 2100-02-29\n",
  ) == "line 2: expected a real date, as YYYY-MM-DD, after \"on\""
}

test "without --since, days limit nothing" {
  input =
    "a/std -> b/x on 2026-05-01\nb/x -> c/x on 2020-01-01\nc/x -> a/y\nd/t -> c/t on 2026-01-01\n"
  expect output_of("run - a/std", input) == """
    Rechecked 4 of 6 on record:
       0.284s  a/std
       2.268s  b/x
       2.386s  c/x
       3.159s  a/y
    Messages: 6 sent, 2 retried, 2 lost, 1 repeated
    Crashes: 1, of which 0 interrupted a recheck
    a announced completion at 3.640s

    """
}

test "without --since, days don't change the order of a lab's rechecks" {
  input = """
    a/std -> a/v on 2026-01-03
    a/std -> a/w on 2026-01-01
    a/std -> a/x on 2026-01-04
    a/std -> a/y on 2026-01-02
    a/y -> a/z

    """
  expect output_of("run - a/std --calm-after 0", input) == """
    Rechecked 6 of 6 on record:
       0.367s  a/std
       0.651s  a/v
       0.959s  a/y
       1.185s  a/x
       1.549s  a/z
       1.663s  a/w
    Messages: 0 sent, 0 retried, 0 lost, 0 repeated
    Crashes: 0, of which 0 interrupted a recheck
    a announced completion at 1.663s

    """
}

test "a dated calibration passes the recall on only from its reference's day on" {
  input = """
    national/kg -> east/weights on 2026-02-28
    national/kg -> north/weights on 2026-03-01 # on the day itself
    national/kg -> south/weights on 2026-06-10
    east/weights -> bakery/scale on 2026-09-01
    north/weights -> pharmacy/balance on 2026-03-01
    south/weights -> dairy/scale on 2026-06-09
    south/weights -> mill/scale on 2026-07-01

    """
  expect output_of("run - national/kg --since 2026-03-01 --list", input) == """
    mill/scale since 2026-07-01
    national/kg since 2026-03-01
    north/weights since 2026-03-01
    pharmacy/balance since 2026-03-01
    south/weights since 2026-06-10

    """
}

test "an earlier day that comes by a longer path recalls more" {
  input = """
    a/std -> hub/w on 2026-09-01
    hub/w -> late/x on 2026-10-01
    hub/w -> early/x on 2026-05-01
    hub/w -> never/x on 2026-03-31
    early/x -> early/y on 2026-05-02
    early/y -> hub/w on 2026-06-01
    early/y -> a/std on 2026-06-02
    late/x -> end/x on 2026-04-20
    hub/w -> late/x on 2026-04-15
    a/std -> b/x on 2026-02-01
    b/x -> c/x on 2026-02-15
    c/x -> d/x on 2026-03-01
    d/x -> hub/w on 2026-04-01

    """
  command = "run - a/std --since 2026-01-01 --list --loss 50 --repeat 50 --crash 20 --seed 7"
  expect output_of(command, input) == """
    a/std since 2026-01-01
    b/x since 2026-02-01
    c/x since 2026-02-15
    d/x since 2026-03-01
    early/x since 2026-05-01
    early/y since 2026-05-02
    end/x since 2026-04-20
    hub/w since 2026-04-01
    late/x since 2026-04-15

    """
}

test "the earliest of several working standards gives a loop its day" {
  input = """
    lab1/g -> lab2/g
    lab2/g -> lab3/g
    lab3/g -> lab2/g
    lab3/g -> end/x on 2026-01-02
    maker/std -> maker/w1 on 2026-01-02
    maker/w1 -> lab1/g
    maker/std -> maker/w2 on 2026-01-03
    maker/w2 -> lab2/g
    maker/std -> maker/w3 on 2026-01-04
    maker/w3 -> lab3/g
    maker/std -> maker/spare on 2026-01-01

    """
  expect output_of("run - maker/std --since 2026-01-01 --list", input) == """
    end/x since 2026-01-02
    lab1/g since 2026-01-02
    lab2/g since 2026-01-02
    lab3/g since 2026-01-02
    maker/spare since 2026-01-01
    maker/std since 2026-01-01
    maker/w1 since 2026-01-02
    maker/w2 since 2026-01-03
    maker/w3 since 2026-01-04

    """
}

test "an undated calibration passes on its reference's day" {
  input = """
    a/std -> b/x on 2026-05-01
    b/x -> c/x
    c/x -> d/old on 2026-04-30
    c/x -> d/new on 2026-05-01
    a/std -> e/x on 2026-08-01
    a/std -> e/x
    e/x -> f/x on 2026-01-02
    a/std -> g/x on 2025-12-31
    g/x -> h/x

    """
  expect output_of("run - a/std --since 2026-01-01 --list", input) == """
    a/std since 2026-01-01
    b/x since 2026-05-01
    c/x since 2026-05-01
    d/new since 2026-05-01
    e/x since 2026-01-01
    f/x since 2026-01-02

    """
}

test "the earliest day that passes the recall on counts, and nothing clears it" {
  input = """
    a/std -> b/x on 2025-02-28
    a/std -> b/x on 2023-02-28
    a/std -> b/x on 2024-02-29
    a/good -> b/x on 2025-06-01
    b/x -> c/x on 2024-02-28
    b/x -> c/y on 2026-01-01

    """
  expect output_of("run - a/std --since 2024-01-01 --list", input) == """
    a/std since 2024-01-01
    b/x since 2024-02-29
    c/y since 2026-01-01

    """
}

test "--since ends each row and each line about a message with a day" (seed: u64) {
  input = "a/x -> b/y on 2026-05-01\nb/y -> c/z\n"
  command = "run - a/x --trace --loss 40 --repeat 30 --crash 20 --seed {seed}"
  var expected = ""
  for line in output_of(command, input).lines() {
    has_day = line.contains(" about ") or line.words().count() == 2
    day = if line.ends_with("a/x") { "0001-01-01" } else { "2026-05-01" }
    expected.add(if has_day { "{line} since {day}\n" } else { "{line}\n" })
  }

  expect output_of("{command} --since 0001-01-01", input) == expected
}

test "the standard is rechecked even if nothing else is, and nobody is alarmed" {
  expect output_of("run - a/std --since 9999-12-31", input: "a/std -> b/x on 9999-12-30\n") == """
    Rechecked 1 of 2 on record:
       0.284s  a/std since 9999-12-31
    Messages: 0 sent, 0 retried, 0 lost, 0 repeated
    Crashes: 0, of which 0 interrupted a recheck
    a announced completion at 0.284s

    """
}

test "a bad day after --since is refused" {
  day = each("2026-3-1", "2100-02-29", "0000-12-31", "10000-01-01", "2026-03-01T00:00:00Z", "")
  input = "a/std -> b/x on 2026-05-01\n"
  expect refusal_of("run - a/std --since {day}", input).contains("--since")
}

test "two instruments whose names differ after a # aren't recalled as one" {
  expect refusal_of("run - a/x", input: "a/x -> b/SN#123\na/x -> b/SN#456\n")
    == "line 1: remove the # from the name, or put a space on each side to begin a comment"
}

test "a long arrow doesn't leave instruments out of a recall" {
  expect refusal_of("run - b/y", input: "a/x-->b/y\nb/y-->c/z\n")
    == "line 1: a mark touches the arrow; write just ->, with a space on each side"
}

test "a refusal names what's wrong with the line" {
  (input, number, words) = each(
    ("a/x -> b/y on 2026-01-01 #yearly\n", 1, "#"),
    ("a/x -> b/SN#123\n", 1, "#"),
    ("a/x-->b/y\n", 1, "arrow"),
    ("a/x -> b/y\n# note\rb/y -> c/z\n", 2, "carriage return"),
  )
  reason = refusal_of("run - a/x", input)
  expect reason.starts_with("line {number}: ") and reason.contains(words)
}

// Each is a reason to refuse a line, and the first that applies is the one to give.
table Reason      | words: Str {
  carriage_return | "carriage return"
  stray_hash      | "#"
  touched_arrow   | "arrow"
  wrong_day       | "date"
  wrong_name      | "LAB/NAME"
}

// Ways to write each part of a line, some of which only look wrong.
const references: List<(Text, Reason?)> = [
  ("a/x", none),
  ("\ra/x", none),
  ("a/\rx", :carriage_return),
  ("a/SN#1", :stray_hash),
  ("x", :wrong_name),
]

const arrows: List<(Text, Reason?)> = [
  ("->", none),
  ("- -> -", none),
  (" \r-> ", :carriage_return),
  (" #-> ", :stray_hash),
  ("-->", :touched_arrow),
  (" <-> ", :touched_arrow),
  (" ->> ", :touched_arrow),
  ("\u{a0}-> ", :touched_arrow),
]

const instruments: List<(Text, Reason?)> = [
  ("b/y", none),
  ("b/y on 2026-01-01", none),
  ("b/SN #1", :stray_hash),
  ("b/y on 2026-02-30", :wrong_day),
  ("b/y/z", :wrong_name),
]

const endings: List<(Text, Reason?)> = [
  ("", none),
  ("\r\r", none),
  (" # SN#1 --> c/z", none),
  (" # yearly\rb/y -> c/z", :carriage_return),
  (" #yearly", :stray_hash),
  ("# yearly", :stray_hash),
]

test "whatever is wrong with a line, its refusal gives just the first reason" {
  (reference, arrow) = (each(references), each(arrows))
  for instrument in instruments {
    for ending in endings {
      parts = [reference, arrow, instrument, ending]
      line = parts.map(part => part.0).join("")
      ran = result_of("run - s/std", input: "s/std -> a/x\n{line}\n")
      reasons = Reason.all.filter(reason => parts.any(part => part.1 == reason))
      expect Reason.all.filter(reason => ran.stderr.contains(reason.words))
        == reasons.first_items(1)
      expect ran.exit_code == if reasons.is_empty() { 0 } else { 2 }
      expect reasons.is_empty() or ran.stderr.starts_with("recall: line 2: ")
    }
  }
}

test "bytes that aren't UTF-8 are refused in a name, and ignored in a comment" {
  file = concat(["a/x -> b/y # ", [0xb5], "g\na/x -> b/", [0xb5], "g"])
  expect refusal_of("run records.txt a/x", file: file) == "line 2: expected LAB/NAME -> LAB/NAME"
}

test "--urgent puts an instrument ahead of its lab's others" {
  input = "national/kg -> pharmacy/pipette\nnational/kg -> pharmacy/balance\n"
  expect output_of("run - national/kg --urgent pharmacy/balance", input) == """
    Rechecked 3 of 3 on record:
       0.284s  national/kg
       0.768s  pharmacy/balance
       1.238s  pharmacy/pipette
    Messages: 2 sent, 1 retried, 1 lost, 0 repeated
    Crashes: 1, of which 0 interrupted a recheck
    national announced completion at 1.570s

    """
}

test "an urgent instrument comes after the standard, and passes the recall on" {
  input = "a/std -> a/spare\na/std -> a/weights\na/weights -> b/scale\n"
  expect output_of("run - a/std --loss 0 --repeat 0 --crash 0 --urgent a/weights", input) == """
    Rechecked 4 of 4 on record:
       0.284s  a/std
       0.648s  a/weights
       0.946s  a/spare
       1.596s  b/scale
    Messages: 2 sent, 0 retried, 0 lost, 0 repeated
    Crashes: 0, of which 0 interrupted a recheck
    a announced completion at 1.644s

    """
}

test "an urgent recheck that a crash interrupts is taken up first" {
  input = "a/std -> b/x\na/std -> b/y\n"
  expect output_of("run - a/std --crash 30 --seed 121 --trace --urgent b/y", input) == """
       0.000s  a crashed before saving
       2.639s  a restarted
       3.066s  rechecked a/std
       3.066s  sent notice to b about a/std
       3.466s  received notice to b about a/std
       3.466s  b took a as its parent
       3.635s  b crashed before saving
       3.635s  interrupted the recheck of b/y
       4.066s  retried notice to b about a/std
       4.071s  lost notice to b about a/std
       5.019s  b restarted
       5.273s  rechecked b/y
       5.670s  rechecked b/x
       5.670s  sent ack from b about a/std
       5.941s  received ack from b about a/std
       5.941s  a announced completion
    Rechecked 3 of 3 on record:
       3.066s  a/std
       5.273s  b/y
       5.670s  b/x
    Messages: 2 sent, 1 retried, 1 lost, 0 repeated
    Crashes: 2, of which 1 interrupted a recheck
    a announced completion at 5.941s

    """
}

test "--urgent works with --since" {
  input = "a/std -> b/x on 2026-02-01\na/std -> b/y on 2026-03-01\na/std -> b/old on 2025-12-31\n"
  expect output_of("run - a/std --since 2026-01-01 --urgent b/y", input) == """
    Rechecked 3 of 4 on record:
       0.284s  a/std since 2026-01-01
       0.768s  b/y since 2026-03-01
       1.238s  b/x since 2026-02-01
    Messages: 2 sent, 1 retried, 1 lost, 0 repeated
    Crashes: 1, of which 0 interrupted a recheck
    a announced completion at 1.570s

    """
}

test "the reference that leads to an urgent instrument is hurried too" {
  input = """
    n/kg -> p/pipette
    n/kg -> p/weights
    p/weights -> p/balance

    """
  expect output_of("run - n/kg --urgent p/balance", input) == """
    Rechecked 4 of 4 on record:
       0.284s  n/kg
       0.768s  p/weights
       1.238s  p/balance
       3.476s  p/pipette
    Messages: 3 sent, 2 retried, 0 lost, 0 repeated
    Crashes: 1, of which 1 interrupted a recheck
    n announced completion at 3.486s

    """
}

test "a loop of references is hurried, also after a restart" {
  input = """
    n/kg -> p/pipette
    n/kg -> p/master
    p/master -> p/weights
    p/weights -> p/master
    p/weights -> p/balance

    """
  expect output_of("run - n/kg --crash 30 --seed 121 --trace --urgent p/balance", input) == """
       0.000s  n crashed before saving
       2.639s  n restarted
       3.066s  rechecked n/kg
       3.066s  sent notice to p about n/kg
       3.466s  received notice to p about n/kg
       3.466s  p took n as its parent
       3.635s  p crashed before saving
       3.635s  interrupted the recheck of p/master
       4.066s  retried notice to p about n/kg
       4.071s  lost notice to p about n/kg
       5.019s  p restarted
       5.273s  rechecked p/master
       5.670s  rechecked p/weights
       6.060s  rechecked p/balance
       6.066s  retried notice to p about n/kg
       6.330s  rechecked p/pipette
       6.330s  sent ack from p about n/kg
       6.483s  received notice to p about n/kg
       6.483s  sent ack from p about n/kg
       6.483s  lost ack from p about n/kg
       6.496s  received ack from p about n/kg
       6.496s  n announced completion
      10.066s  n crashed after saving
      10.984s  n restarted
    Rechecked 5 of 5 on record:
       3.066s  n/kg
       5.273s  p/master
       5.670s  p/weights
       6.060s  p/balance
       6.330s  p/pipette
    Messages: 3 sent, 2 retried, 2 lost, 0 repeated
    Crashes: 3, of which 1 interrupted a recheck
    n announced completion at 6.496s

    """
}

test "a reference that an earlier day recalls is hurried" {
  input = """
    n/kg -> p/w on 2026-06-01
    n/kg -> q/y
    q/y -> p/w on 2026-02-01
    p/w -> p/m on 2026-03-01
    p/m -> p/balance
    q/y -> p/pipette on 2026-03-01

    """
  command =
    "run - n/kg --since 2026-01-01 --loss 0 --repeat 0 --crash 0 --seed 3 --urgent p/balance"
  expect output_of(command, input) == """
    Rechecked 6 of 6 on record:
       0.338s  n/kg since 2026-01-01
       1.073s  q/y since 2026-01-01
       1.206s  p/w since 2026-02-01
       1.879s  p/m since 2026-03-01
       2.063s  p/balance since 2026-03-01
       2.357s  p/pipette since 2026-03-01
    Messages: 7 sent, 3 retried, 0 lost, 0 repeated
    Crashes: 0, of which 0 interrupted a recheck
    n announced completion at 2.706s

    """
}

test "leading to the urgent instrument recalls nothing" {
  input = """
    n/kg -> p/pipette
    n/kg -> p/weights on 2026-06-01
    n/kg -> p/old on 2025-12-31
    p/weights -> p/balance on 2026-05-31
    p/old -> p/balance

    """
  expect output_of("run - n/kg --since 2026-01-01 --list --urgent p/balance", input) == """
    n/kg since 2026-01-01
    p/pipette since 2026-01-01
    p/weights since 2026-06-01

    """
}

fn pipettes_from(reference: Str, count: Size) -> Text {
  List.filled_by(count, n => "{reference} -> p/pipette{n}\n").join("")
}

test "a balance and its weights don't wait for 198 pipettes" {
  input = "n/kg -> p/first\nn/kg -> p/weights\n{pipettes_from("n/kg", 198)}p/weights -> p/balance"
  summary = output_of("run - n/kg --urgent p/balance", input)
  expect rechecked_in_order(summary)[..3] == ["n/kg", "p/weights", "p/balance"]
}

test "a balance doesn't wait for 199 pipettes when an earlier day leads to it" {
  input = """
    p/std -> p/w on 2026-06-01
    p/std -> q/y
    q/y -> p/w on 2026-02-01
    p/w -> p/m on 2026-03-01
    p/m -> p/balance
    {pipettes_from("p/std", 199)}
    """
  command = "run - p/std --since 2026-01-01 --loss 0 --crash 0 --urgent p/balance"
  summary = output_of(command, input)
  order = rechecked_in_order(summary)

  // The lab gets on with a few pipettes while the earlier day is on its way.
  expect order[..2] == ["p/std", "p/w"]
  expect order.find("p/m") is some(at) and at < 15 and order[at + 1] == "p/balance"
}

test "--urgent leaves the list sorted" {
  input = "a/std -> b/x\na/std -> b/y\na/std -> b/z\n"
  expect output_of("run - a/std --list --urgent b/y", input) == """
    a/std
    b/x
    b/y
    b/z

    """
}

test "an urgent instrument that the records don't mention is refused" {
  name = each("b/balanse", "a/balance", "c/balance", "balance")
  expect refusal_of("run - a/std --urgent {name}", input: "a/std -> b/balance\n")
    == "the records don't mention {name}"
}

test "the last --urgent counts" {
  first = each("b/z", "b/unknown")
  input = "a/std -> b/x\na/std -> b/y\na/std -> b/z\n"
  expect output_of("run - a/std --urgent {first} --urgent b/y", input)
    == output_of("run - a/std --urgent b/y", input)
}

test "--urgent changes nothing for the standard, or outside the recall" (seed: u64) {
  name = each("national/kilogram", "national/thermometer", "bakery/oven-probe")
  command = "run mass.txt national/kilogram --trace --crash 20 --seed {seed}"
  expect output_of("{command} --urgent {name}") == output_of(command)
}

test "run --help describes --urgent" {
  expect output_of("run --help").contains("--urgent LAB/NAME  recheck this instrument")
}
