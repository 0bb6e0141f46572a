// How the command reads the records, and why it refuses them.
import server/scenarios
import ./main { refusal_of, result_of }

with scenarios

test "a file that's missing is refused" {
  expect refusal_of("run missing a/x") == "\"missing\": no such file or folder"
}

test "a standard that the records don't mention is refused" {
  expect refusal_of("run mass.txt north/kilogram") == "the records don't mention north/kilogram"
}

test "a line that isn't a calibration is refused" {
  expect refusal_of("run - a/x", input: "a/x -> b/y\nb/y c/z\n")
    == "line 2: expected LAB/NAME -> LAB/NAME"
}

test "bytes that aren't UTF-8 are refused in a name, and ignored in a comment" {
  file = concat(["a/x -> b/y # ", [0xb5], "g\na/x -> b/", [0xb5], "g"])
  expect refusal_of("run records.txt a/x", file: file) == "line 2: expected LAB/NAME -> LAB/NAME"
}

test "a bad day in the records is refused" {
  options = each("", " --list", " --since 2026-01-01")
  expect refusal_of(
    "run - a/std{options}",
    input: "a/std -> b/x on 2000-02-29\nb/x -> c/x on 2100-02-29\n",
  ) == "line 2: expected a real date, as YYYY-MM-DD, after \"on\""
}

test "two instruments whose names differ after a # aren't recalled as one" {
  expect refusal_of("run - a/x", input: "a/x -> b/SN#123\na/x -> b/SN#456\n")
    == "line 1: remove the # from the name, or put a space on each side to begin a comment"
}

test "a long arrow doesn't leave instruments out of a recall" {
  expect refusal_of("run - b/y", input: "a/x-->b/y\nb/y-->c/z\n")
    == "line 1: a mark touches the arrow; write just ->, with a space on each side"
}

test "a refusal names what's wrong with the line" {
  (input, number, words) = each(
    ("a/x -> b/y on 2026-01-01 #yearly\n", 1, "#"),
    ("a/x -> b/SN#123\n", 1, "#"),
    ("a/x-->b/y\n", 1, "arrow"),
    ("a/x -> b/y\n# note\rb/y -> c/z\n", 2, "carriage return"),
  )
  reason = refusal_of("run - a/x", input)
  expect reason.starts_with("line {number}: ") and reason.contains(words)
}

// Each is a reason to refuse a line, and the first that applies is the one to give.
table Reason      | words: Str {
  carriage_return | "carriage return"
  stray_hash      | "#"
  touched_arrow   | "arrow"
  wrong_day       | "date"
  wrong_name      | "LAB/NAME"
}

// Ways to write each part of a line, some of which only look wrong.
const references: List<(Text, Reason?)> = [
  ("a/x", none),
  ("\ra/x", none),
  ("a/\rx", :carriage_return),
  ("a/SN#1", :stray_hash),
  ("x", :wrong_name),
]

const arrows: List<(Text, Reason?)> = [
  ("->", none),
  ("- -> -", none),
  (" \r-> ", :carriage_return),
  (" #-> ", :stray_hash),
  ("-->", :touched_arrow),
  (" <-> ", :touched_arrow),
  (" ->> ", :touched_arrow),
  ("\u{a0}-> ", :touched_arrow),
]

const instruments: List<(Text, Reason?)> = [
  ("b/y", none),
  ("b/y on 2026-01-01", none),
  ("b/SN #1", :stray_hash),
  ("b/y on 2026-02-30", :wrong_day),
  ("b/y/z", :wrong_name),
]

const endings: List<(Text, Reason?)> = [
  ("", none),
  ("\r\r", none),
  (" # SN#1 --> c/z", none),
  (" # yearly\rb/y -> c/z", :carriage_return),
  (" #yearly", :stray_hash),
  ("# yearly", :stray_hash),
]

test "whatever is wrong with a line, its refusal gives just the first reason" {
  (reference, arrow) = (each(references), each(arrows))
  for instrument in instruments {
    for ending in endings {
      parts = [reference, arrow, instrument, ending]
      line = parts.map(part => part.0).join("")
      ran = result_of("run - s/std", input: "s/std -> a/x\n{line}\n")
      reasons = Reason.all.filter(reason => parts.any(part => part.1 == reason))
      expect Reason.all.filter(reason => ran.stderr.contains(reason.words))
        == reasons.first_items(1)
      expect ran.exit_code == if reasons.is_empty() { 0 } else { 2 }
      expect reasons.is_empty() or ran.stderr.starts_with("recall: line 2: ")
    }
  }
}
