// These tests run the real main on a simulated machine.
import server/scenarios { CommandResult, run_command }

const mass: Str = embed "../examples/mass.txt"
const readme: Str = embed "../README.md"

fn with_tool(scene: fn()) {
  scenarios.run(main, autostart: false, files: [("mass.txt", mass)], scene)
}

fn refusal(message: Str) -> CommandResult {
  CommandResult { exit_code: 2, stderr: "recall: {message}\n" }
}

test "a trace shows each event, and the summary counts them" with scenarios {
  expected = """
       0.322s  rechecked a/x
       0.322s  sent notice to b about a/x
       0.322s  repeated notice to b about a/x
       0.580s  received notice to b about a/x
       0.580s  b took a as its parent
       0.658s  received notice to b about a/x
       1.009s  rechecked b/y
       1.009s  sent ack from b about a/x
       1.009s  lost ack from b about a/x
       1.322s  retried notice to b about a/x
       1.525s  received notice to b about a/x
       1.525s  sent ack from b about a/x
       1.680s  received ack from b about a/x
       1.680s  a announced completion
       1.680s  a crashed after saving
       3.734s  a restarted
    Rechecked 2 of 2 on record:
       0.322s  a/x
       1.009s  b/y
    Messages: 3 sent, 1 retried, 1 lost, 1 repeated
    Crashes: 1, of which 0 interrupted a recheck
    a announced completion at 1.680s

    """
  with_tool(() => {
    expect run_command("run - a/x --trace --seed 8 --crash 25 --repeat 30", input: "a/x -> b/y")
      == CommandResult { stdout: expected }
  })
}

test "README.md shows what the example prints" with scenarios {
  (_, some(rest)) = readme.cut_text("$ tmp/main run examples/mass.txt national/kilogram\n")
    else panic("README.md has the example")
  shown = rest.cut_text("\n\n").0.lines().map(line => "{line.trim_prefix("    ")}\n").join("")
  with_tool(() => {
    expect run_command("run mass.txt national/kilogram") == CommandResult { stdout: shown }
  })
}

test "the summary agrees with the trace, and is the same without it" (seed: u64) with scenarios {
  with_tool(() => {
    command = "run mass.txt national/kilogram --loss 40 --repeat 30 --crash 20 --seed {seed}"
    summary = run_command(command).stdout
    events = run_command("{command} --trace").stdout.strip_suffix(summary)
      else panic("a traced run ends with the same summary")

    var expected = "Rechecked 7 of 9 on record:\n", counts = Map<Text, Int>(), announced_at = ""
    for word in ["sent", "retried", "lost", "repeated", "crashed", "interrupted"] {
      counts[word] = events.count(" {word} ")
    }

    for line in events.lines() {
      if line.contains(" rechecked ") { expected.add("{line.replace("rechecked ", "")}\n") }
      if line.words().list() is [time, "national", "announced", _] { announced_at.add(time) }
    }

    expected.add("Messages: {counts["sent"]} sent, {counts["retried"]} retried, ")
    expected.add("{counts["lost"]} lost, {counts["repeated"]} repeated\n")
    expected.add(
      "Crashes: {counts["crashed"]}, of which {counts["interrupted"]} interrupted a recheck\n"
    )
    expect summary == "{expected}national announced completion at {announced_at}\n"
  })
}

test "the example's recalls list just what traces back" (seed: u64) with scenarios {
  (standard, others) = each(
    (
      "national/kilogram",
      "national/check-weight north/weights pharmacy/balance pharmacy/pipette south/comparator south/weights",
    ),
    ("national/thermometer", "bakery/oven-probe pharmacy/pipette"),
    ("pharmacy/pipette", ""),
  )
  with_tool(() => {
    ran = run_command("run mass.txt {standard} --seed {seed}")
    lines = ran.stdout.lines()
    listed = lines[1..lines.size - 3].filter_map(line => line.words().last())
    expect ran.exit_code == 0
    expect listed[0] == standard and listed[1..].sorted().join(" ") == others
    expect lines[lines.size - 1].starts_with("{standard.cut('/').0} announced completion")
  })
}

test "an interrupted recheck is shown, and is listed once when it's finished" with scenarios {
  with_tool(() => {
    lines = run_command(
      "run - a/x --trace --seed 6 --crash 25 --repeat 30",
      input: "a/x -> b/y",
    ).stdout.lines()
    expect lines[0] == "   0.473s  a crashed before saving"
    expect lines[1] == "   0.473s  interrupted the recheck of a/x"
    expect lines.count(line => line.ends_with("s  a/x")) == 1
    expect lines.has("Crashes: 7, of which 1 interrupted a recheck")
  })
}

test "--list sorts by lab and then by name, and comes after any trace" with scenarios {
  input = """
    north/kg -> north-east/w on 2026-05-01
    north-east/w -> north/w2 on 2020-01-01
    north/w2 -> north/w10
    north/w10 -> West/w on 2019-01-01
    other/t -> West/t on 2026-06-01

    """
  list = "West/w\nnorth/kg\nnorth/w10\nnorth/w2\nnorth-east/w\n"
  with_tool(() => {
    expect run_command("run - north/kg --list", input) == CommandResult { stdout: list }
    trace = run_command("run - north/kg --trace", input).stdout.cut_text("Rechecked").0
    expect run_command("run - north/kg --list --trace", input)
      == CommandResult { stdout: "{trace}{list}" }
  })
}

test "invent prints as many calibrations as were asked for" with scenarios {
  with_tool(() => {
    expect run_command("invent --labs 1 --instruments 1 --calibrations 2")
      == CommandResult { stdout: "lab1/gauge1 -> lab1/gauge1\n".repeat(2) }
  })
}

test "bad input is refused" with scenarios {
  with_tool(() => {
    expect run_command("run missing a/x") == refusal("\"missing\": no such file or folder")
    expect run_command("run mass.txt north/kilogram")
      == refusal("the records don't mention north/kilogram")
    expect run_command("run - a/x", input: "a/x -> b/y\nb/y c/z\n")
      == refusal("line 2: expected LAB/NAME -> LAB/NAME")
    expect run_command("run - a/x --loss 101") == refusal("--loss must be 0 to 100 (see --help)")
  })
}

test "a bad day in the records is refused" with scenarios {
  with_tool(() => {
    expect run_command(
      "run - a/std",
      input: "a/std -> b/x on 2000-02-29\nb/x -> c/x on 2100-02-29\n",
    ) == refusal("line 2: expected a real date, as YYYY-MM-DD, after \"on\"")
  })
}

test "without --since, days limit nothing" with scenarios {
  input =
    "a/std -> b/x on 2026-05-01\nb/x -> c/x on 2020-01-01\nc/x -> a/y\nd/t -> c/t on 2026-01-01\n"
  expected = """
    Rechecked 4 of 6 on record:
       0.284s  a/std
       2.268s  b/x
       2.386s  c/x
       3.159s  a/y
    Messages: 6 sent, 2 retried, 2 lost, 1 repeated
    Crashes: 1, of which 0 interrupted a recheck
    a announced completion at 3.640s

    """
  with_tool(() => {
    expect run_command("run - a/std", input) == CommandResult { stdout: expected }
  })
}

test "two instruments whose names differ after a # aren't recalled as one" with scenarios {
  with_tool(() => {
    expect run_command("run - a/x", input: "a/x -> b/SN#123\na/x -> b/SN#456\n")
      == refusal("line 1: expected LAB/NAME -> LAB/NAME")
  })
}

test "a long arrow doesn't leave instruments out of a recall" with scenarios {
  with_tool(() => {
    expect run_command("run - b/y", input: "a/x-->b/y\nb/y-->c/z\n")
      == refusal("line 1: expected LAB/NAME -> LAB/NAME")
  })
}

test "bytes that aren't UTF-8 are refused in a name, and ignored in a comment" with scenarios {
  with_tool(() => {
    scenarios.write_file("latin1.txt", concat([
      "a/x -> b/y # ",
      [0xb5],
      "g\na/x -> b/",
      [0xb5],
      "g",
    ]))
    expect run_command("run latin1.txt a/x") == refusal("line 2: expected LAB/NAME -> LAB/NAME")
  })
}
