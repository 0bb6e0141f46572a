// These tests run the real main on a simulated machine. This file has their helpers, and the tests
// of what the command prints. Each other topic has a file: main_records.tests, main_days.tests and
// main_urgent.tests.
import server/scenarios { CommandResult, run_command }

with scenarios

const mass: Str = embed "../examples/mass.txt"
const dated: Str = embed "../examples/dated.txt"
const readme: Str = embed "../README.md"

// Runs one command on a new machine, with `input` on standard input and `file` in records.txt.
fn result_of(command: Str, input: [u8] = [], file: [u8] = []) -> CommandResult {
  var result = CommandResult {}
  files: [(Str, [u8])] = [
    ("examples/mass.txt", mass),
    ("examples/dated.txt", dated),
    ("records.txt", file),
  ]
  scenarios.run(main, autostart: false, files: files, () => {
    result = run_command(command, input)
  })

  result
}

// What a command prints. It has to succeed, with nothing on standard error.
pub fn output_of(command: Str, input: [u8] = [], file: [u8] = []) -> Text {
  result = result_of(command, input, file)
  expect result.exit_code == 0 and result.stderr == ""
  result.stdout
}

// Why a command is refused. It has to exit with 2, and print only that line, on standard error.
pub fn refusal_of(command: Str, input: [u8] = [], file: [u8] = []) -> Text {
  result = result_of(command, input, file)
  reason = result.stderr.trim_prefix("recall: ").trim_suffix("\n")
  expect result == CommandResult { exit_code: 2, stderr: "recall: {reason}\n" }
  reason
}

// The instruments in a summary, in the order of their rechecks.
pub fn rechecked_in_order(summary: Str) -> List<Str> {
  lines = summary.lines()
  lines[1..lines.size - 3].filter_map(line => line.words().get(1))
}

// README.md

// The lines that README.md shows below a command.
fn shown_for(command: Str) -> Text {
  (_, some(rest)) = readme.cut_text("$ {command}\n") else panic("README.md has the example")
  rest.cut_text("\n\n").0.lines().map(line => "{line.trim_prefix("    ")}\n").join("")
}

test "README.md shows what its examples print" {
  command = each(
    "run examples/mass.txt national/kilogram",
    "run examples/dated.txt national/kilogram --since 2026-03-01 --list",
  )
  expect output_of(command) == shown_for("tmp/main {command}")
}

test "README.md shows the dated records as they are" {
  expect shown_for("cat examples/dated.txt") == dated
}

// The summary

test "the example's recalls list just what traces back" (seed: u64) {
  (standard, others) = each(
    (
      "national/kilogram",
      "national/check-weight north/weights pharmacy/balance pharmacy/pipette south/comparator south/weights",
    ),
    ("national/thermometer", "bakery/oven-probe pharmacy/pipette"),
    ("pharmacy/pipette", ""),
  )
  summary = output_of("run examples/mass.txt {standard} --seed {seed}")
  listed = rechecked_in_order(summary)
  expect listed[0] == standard and listed[1..].sorted().join(" ") == others
  expect summary.lines().last() is some(line)
    and line.starts_with("{standard.cut('/').0} announced completion")
}

// The trace

test "a trace shows each event, and the summary counts them" {
  expect output_of("run - a/x --trace --seed 8 --crash 25 --repeat 30", input: "a/x -> b/y") == """
       0.322s  rechecked a/x
       0.322s  sent notice to b about a/x
       0.322s  repeated notice to b about a/x
       0.580s  received notice to b about a/x
       0.580s  b took a as its parent
       0.658s  received notice to b about a/x
       1.009s  rechecked b/y
       1.009s  sent ack from b about a/x
       1.009s  lost ack from b about a/x
       1.322s  retried notice to b about a/x
       1.525s  received notice to b about a/x
       1.525s  sent ack from b about a/x
       1.680s  received ack from b about a/x
       1.680s  a announced completion
       1.680s  a crashed after saving
       3.734s  a restarted
    Rechecked 2 of 2 on record:
       0.322s  a/x
       1.009s  b/y
    Messages: 3 sent, 1 retried, 1 lost, 1 repeated
    Crashes: 1, of which 0 interrupted a recheck
    a announced completion at 1.680s

    """
}

test "the summary agrees with the trace, and is the same without it" (seed: u64) {
  command = "run examples/mass.txt national/kilogram --loss 40 --repeat 30 --crash 20 --seed {seed}"
  summary = output_of(command)
  events = output_of("{command} --trace").strip_suffix(summary)
    else panic("a traced run ends with the same summary")

  var expected = "Rechecked 7 of 9 on record:\n", counts = Map<Text, Int>(), announced_at = ""
  for word in ["sent", "retried", "lost", "repeated", "crashed", "interrupted"] {
    counts[word] = events.count(" {word} ")
  }

  for line in events.lines() {
    if line.contains(" rechecked ") { expected.add("{line.replace("rechecked ", "")}\n") }
    if line.words().list() is [time, "national", "announced", _] { announced_at.add(time) }
  }

  expected.add("Messages: {counts["sent"]} sent, {counts["retried"]} retried, ")
  expected.add("{counts["lost"]} lost, {counts["repeated"]} repeated\n")
  expected.add(
    "Crashes: {counts["crashed"]}, of which {counts["interrupted"]} interrupted a recheck\n"
  )
  expect summary == "{expected}national announced completion at {announced_at}\n"
}

test "an interrupted recheck is shown, and is listed once when it's finished" {
  command = "run - a/x --trace --seed 6 --crash 25 --repeat 30"
  lines = output_of(command, input: "a/x -> b/y").lines()
  expect lines[0] == "   0.473s  a crashed before saving"
  expect lines[1] == "   0.473s  interrupted the recheck of a/x"
  expect lines.count(line => line.ends_with("s  a/x")) == 1
  expect lines.has("Crashes: 7, of which 1 interrupted a recheck")
}

// The list

test "--list sorts by lab and then by name, and comes after any trace" {
  input = """
    north/kg -> north-east/w on 2026-05-01
    north-east/w -> north/w2 on 2020-01-01
    north/w2 -> north/w10
    north/w10 -> West/w on 2019-01-01
    other/t -> West/t on 2026-06-01

    """
  list = "West/w\nnorth/kg\nnorth/w10\nnorth/w2\nnorth-east/w\n"
  expect output_of("run - north/kg --list", input) == list
  trace = output_of("run - north/kg --trace", input).cut_text("Rechecked").0
  expect output_of("run - north/kg --list --trace", input) == "{trace}{list}"
}

// The faults' options

test "a percentage above 100 is refused" {
  expect refusal_of("run - a/x --loss 101") == "--loss must be 0 to 100 (see --help)"
}

// Made-up records

test "invent prints as many calibrations as were asked for" {
  expect output_of("invent --labs 1 --instruments 1 --calibrations 2")
    == "lab1/gauge1 -> lab1/gauge1\n".repeat(2)
}

test "a seed always invents the same records" {
  expect output_of("invent --labs 3 --instruments 2 --calibrations 5 --seed 7") == """
    lab1/gauge1 -> lab3/gauge1
    lab3/gauge2 -> lab3/gauge2
    lab1/gauge1 -> lab2/gauge1
    lab2/gauge2 -> lab3/gauge2
    lab2/gauge2 -> lab1/gauge1

    """
}
