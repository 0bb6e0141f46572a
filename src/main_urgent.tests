// The order of a lab's rechecks with --urgent.
import server/scenarios
import ./main { output_of, rechecked_in_order, refusal_of }

with scenarios

fn pipettes_from(reference: Str, count: Size) -> Text {
  List.filled_by(count, n => "{reference} -> p/pipette{n}\n").join("")
}

// The urgent instrument itself

test "--urgent puts an instrument ahead of its lab's others" {
  input = "national/kg -> pharmacy/pipette\nnational/kg -> pharmacy/balance\n"
  expect output_of("run - national/kg --urgent pharmacy/balance", input) == """
    Rechecked 3 of 3 on record:
       0.284s  national/kg
       0.768s  pharmacy/balance
       1.238s  pharmacy/pipette
    Messages: 2 sent, 1 retried, 1 lost, 0 repeated
    Crashes: 1, of which 0 interrupted a recheck
    national announced completion at 1.570s

    """
}

test "an urgent instrument comes after the standard, and passes the recall on" {
  input = "a/std -> a/spare\na/std -> a/weights\na/weights -> b/scale\n"
  expect output_of("run - a/std --loss 0 --repeat 0 --crash 0 --urgent a/weights", input) == """
    Rechecked 4 of 4 on record:
       0.284s  a/std
       0.648s  a/weights
       0.946s  a/spare
       1.596s  b/scale
    Messages: 2 sent, 0 retried, 0 lost, 0 repeated
    Crashes: 0, of which 0 interrupted a recheck
    a announced completion at 1.644s

    """
}

test "an urgent recheck that a crash interrupts is taken up first" {
  input = "a/std -> b/x\na/std -> b/y\n"
  expect output_of("run - a/std --crash 30 --seed 121 --trace --urgent b/y", input) == """
       0.000s  a crashed before saving
       2.639s  a restarted
       3.066s  rechecked a/std
       3.066s  sent notice to b about a/std
       3.466s  received notice to b about a/std
       3.466s  b took a as its parent
       3.635s  b crashed before saving
       3.635s  interrupted the recheck of b/y
       4.066s  retried notice to b about a/std
       4.071s  lost notice to b about a/std
       5.019s  b restarted
       5.273s  rechecked b/y
       5.670s  rechecked b/x
       5.670s  sent ack from b about a/std
       5.941s  received ack from b about a/std
       5.941s  a announced completion
    Rechecked 3 of 3 on record:
       3.066s  a/std
       5.273s  b/y
       5.670s  b/x
    Messages: 2 sent, 1 retried, 1 lost, 0 repeated
    Crashes: 2, of which 1 interrupted a recheck
    a announced completion at 5.941s

    """
}

test "--urgent works with --since" {
  input = "a/std -> b/x on 2026-02-01\na/std -> b/y on 2026-03-01\na/std -> b/old on 2025-12-31\n"
  expect output_of("run - a/std --since 2026-01-01 --urgent b/y", input) == """
    Rechecked 3 of 4 on record:
       0.284s  a/std since 2026-01-01
       0.768s  b/y since 2026-03-01
       1.238s  b/x since 2026-02-01
    Messages: 2 sent, 1 retried, 1 lost, 0 repeated
    Crashes: 1, of which 0 interrupted a recheck
    a announced completion at 1.570s

    """
}

test "--urgent leaves the list sorted" {
  input = "a/std -> b/x\na/std -> b/y\na/std -> b/z\n"
  expect output_of("run - a/std --list --urgent b/y", input) == """
    a/std
    b/x
    b/y
    b/z

    """
}

test "--urgent changes nothing for the standard, or outside the recall" (seed: u64) {
  name = each("national/kilogram", "national/thermometer", "bakery/oven-probe")
  command = "run examples/mass.txt national/kilogram --trace --crash 20 --seed {seed}"
  expect output_of("{command} --urgent {name}") == output_of(command)
}

// The instruments that lead to it

test "the reference that leads to an urgent instrument is hurried too" {
  input = """
    n/kg -> p/pipette
    n/kg -> p/weights
    p/weights -> p/balance

    """
  expect output_of("run - n/kg --urgent p/balance", input) == """
    Rechecked 4 of 4 on record:
       0.284s  n/kg
       0.768s  p/weights
       1.238s  p/balance
       3.476s  p/pipette
    Messages: 3 sent, 2 retried, 0 lost, 0 repeated
    Crashes: 1, of which 1 interrupted a recheck
    n announced completion at 3.486s

    """
}

test "a balance and its weights don't wait for 198 pipettes" {
  input = "n/kg -> p/first\nn/kg -> p/weights\n{pipettes_from("n/kg", 198)}p/weights -> p/balance"
  summary = output_of("run - n/kg --urgent p/balance", input)
  expect rechecked_in_order(summary)[..3] == ["n/kg", "p/weights", "p/balance"]
}

test "a loop of references is hurried, also after a restart" {
  input = """
    n/kg -> p/pipette
    n/kg -> p/master
    p/master -> p/weights
    p/weights -> p/master
    p/weights -> p/balance

    """
  expect output_of("run - n/kg --crash 30 --seed 121 --trace --urgent p/balance", input) == """
       0.000s  n crashed before saving
       2.639s  n restarted
       3.066s  rechecked n/kg
       3.066s  sent notice to p about n/kg
       3.466s  received notice to p about n/kg
       3.466s  p took n as its parent
       3.635s  p crashed before saving
       3.635s  interrupted the recheck of p/master
       4.066s  retried notice to p about n/kg
       4.071s  lost notice to p about n/kg
       5.019s  p restarted
       5.273s  rechecked p/master
       5.670s  rechecked p/weights
       6.060s  rechecked p/balance
       6.066s  retried notice to p about n/kg
       6.330s  rechecked p/pipette
       6.330s  sent ack from p about n/kg
       6.483s  received notice to p about n/kg
       6.483s  sent ack from p about n/kg
       6.483s  lost ack from p about n/kg
       6.496s  received ack from p about n/kg
       6.496s  n announced completion
      10.066s  n crashed after saving
      10.984s  n restarted
    Rechecked 5 of 5 on record:
       3.066s  n/kg
       5.273s  p/master
       5.670s  p/weights
       6.060s  p/balance
       6.330s  p/pipette
    Messages: 3 sent, 2 retried, 2 lost, 0 repeated
    Crashes: 3, of which 1 interrupted a recheck
    n announced completion at 6.496s

    """
}

test "a reference that an earlier day recalls is hurried" {
  input = """
    n/kg -> p/w on 2026-06-01
    n/kg -> q/y
    q/y -> p/w on 2026-02-01
    p/w -> p/m on 2026-03-01
    p/m -> p/balance
    q/y -> p/pipette on 2026-03-01

    """
  command =
    "run - n/kg --since 2026-01-01 --loss 0 --repeat 0 --crash 0 --seed 3 --urgent p/balance"
  expect output_of(command, input) == """
    Rechecked 6 of 6 on record:
       0.338s  n/kg since 2026-01-01
       1.073s  q/y since 2026-01-01
       1.206s  p/w since 2026-02-01
       1.879s  p/m since 2026-03-01
       2.063s  p/balance since 2026-03-01
       2.357s  p/pipette since 2026-03-01
    Messages: 7 sent, 3 retried, 0 lost, 0 repeated
    Crashes: 0, of which 0 interrupted a recheck
    n announced completion at 2.706s

    """
}

test "a balance doesn't wait for 199 pipettes when an earlier day leads to it" {
  input = """
    p/std -> p/w on 2026-06-01
    p/std -> q/y
    q/y -> p/w on 2026-02-01
    p/w -> p/m on 2026-03-01
    p/m -> p/balance
    {pipettes_from("p/std", 199)}
    """
  command = "run - p/std --since 2026-01-01 --loss 0 --crash 0 --urgent p/balance"
  summary = output_of(command, input)
  order = rechecked_in_order(summary)

  // The lab gets on with a few pipettes while the earlier day is on its way.
  expect order[..2] == ["p/std", "p/w"]
  expect order.find("p/m") is some(at) and at < 15 and order[at + 1] == "p/balance"
}

test "once the urgent instrument is rechecked, no more are hurried" {
  input = """
    a/std -> a/pipette on 2026-02-01
    a/std -> a/balance on 2026-05-01
    a/std -> a/weights on 2026-04-01
    a/weights -> a/balance on 2026-06-01
    a/weights -> a/master on 2026-04-02
    a/master -> a/balance on 2026-06-01

    """
  command = "run - a/std --calm-after 0s --since 2026-01-01 --urgent a/balance"
  expect output_of(command, input) == """
    Rechecked 5 of 5 on record:
       0.367s  a/std since 2026-01-01
       0.651s  a/balance since 2026-05-01
       0.959s  a/weights since 2026-04-01
       1.185s  a/pipette since 2026-02-01
       1.549s  a/master since 2026-04-02
    Messages: 0 sent, 0 retried, 0 lost, 0 repeated
    Crashes: 0, of which 0 interrupted a recheck
    a announced completion at 1.549s

    """
}

test "leading to the urgent instrument recalls nothing" {
  input = """
    n/kg -> p/pipette
    n/kg -> p/weights on 2026-06-01
    n/kg -> p/old on 2025-12-31
    p/weights -> p/balance on 2026-05-31
    p/old -> p/balance

    """
  expect output_of("run - n/kg --since 2026-01-01 --list --urgent p/balance", input) == """
    n/kg since 2026-01-01
    p/pipette since 2026-01-01
    p/weights since 2026-06-01

    """
}

// The option

test "an urgent instrument that the records don't mention is refused" {
  name = each("b/balanse", "a/balance", "c/balance", "balance")
  expect refusal_of("run - a/std --urgent {name}", input: "a/std -> b/balance\n")
    == "the records don't mention {name}"
}

test "an unknown standard is reported ahead of an unknown urgent instrument" {
  expect refusal_of("run - a/stdd --urgent b/yy", input: "a/std -> b/y\n")
    == "the records don't mention a/stdd"
}

test "the last --urgent counts" {
  first = each("b/z", "b/unknown")
  input = "a/std -> b/x\na/std -> b/y\na/std -> b/z\n"
  expect output_of("run - a/std --urgent {first} --urgent b/y", input)
    == output_of("run - a/std --urgent b/y", input)
}

test "run --help describes --urgent" {
  expect output_of("run --help").contains("--urgent LAB/NAME  recheck this instrument")
}
