// How the command reads the records, and why it refuses them.
import server/scenarios
import ./main { output_of, refusal_of }

with scenarios

test "a file may have a byte order mark, CR LF, tabs, comments and no last line end" {
  file = [
    "\u{feff}# Mass",
    "",
    "n/kg->p/w-1.a\t# yearly",
    "  p/w-1.a\t->\tp/W_2\ton\t2024-02-29",
    "p/w_2 -> q/x",
    "p/W_2 -> on/on",
  ].join("\r\n")
  expect output_of("run records.txt n/kg --list", file: file) == "n/kg\non/on\np/W_2\np/w-1.a\n"
}

test "a file that's missing is refused" {
  expect refusal_of("run missing a/x") == "\"missing\": no such file or folder"
}

test "a standard that the records don't mention is refused" {
  expect refusal_of("run examples/mass.txt north/kilogram")
    == "the records don't mention north/kilogram"
}

// Each is a reason to refuse a line, and the first that applies is the one to give.
table Reason      | words: Str {
  carriage_return | "found a lone carriage return; remove it, or end the line with LF or CR LF"
  stray_hash      | "remove the # from the name, or put a space on each side to begin a comment"
  touched_arrow   | "a mark touches the arrow; write just ->, with a space on each side"
  wrong_day       | "expected a real date, as YYYY-MM-DD, after \"on\""
  wrong_name      | "expected LAB/NAME -> LAB/NAME"
}

// Records, with the number of their first bad line and what's wrong with it.
const bad_records: List<(Text, Int, Reason)> = [
  ("a/x -> b/y\n# note\rb/y -> c/z\n", 2, :carriage_return),
  ("a/x -> b/y on 2026-01-01 #yearly\n", 1, :stray_hash),
  ("a/x -> b/SN#123\n", 1, :stray_hash),
  ("a/x -> b/SN#123\na/x -> b/SN#456\n", 1, :stray_hash),  // These mustn't be recalled as one.
  ("a/x-->b/y\n", 1, :touched_arrow),
  ("a/x-->b/y\nb/y-->c/z\n", 1, :touched_arrow),  // As "b/y-", that would leave c/z out.
  ("a/std -> b/x on 2000-02-29\nb/x -> c/x on 2100-02-29\n", 2, :wrong_day),
  ("a/std -> b/y\n\n# note\na/std -> nolab on 2026-02-30\n", 4, :wrong_day),
  ("a/x -> b/y\nb/y c/z\n", 2, :wrong_name),
]

test "a refusal gives the first bad line and its reason, whatever the standard or options" {
  (input, number, reason) = each(bad_records)
  (standard, options) = (each("a/x", "a/std", "b/y"), each("", " --list", " --since 2026-01-01"))
  expect refusal_of("run - {standard}{options}", input) == "line {number}: {reason.words}"
}

// Ways to write each part of a line, some of which only look wrong.
const references: List<(Text, Reason?)> = [
  ("a/x", none),
  ("\ra/x", none),
  ("a/\rx", :carriage_return),
  ("a/SN#1", :stray_hash),
  ("x", :wrong_name),
]

const arrows: List<(Text, Reason?)> = [
  ("->", none),
  ("- -> -", none),
  (" \r-> ", :carriage_return),
  (" #-> ", :stray_hash),
  ("-->", :touched_arrow),
  (" <-> ", :touched_arrow),
  (" ->> ", :touched_arrow),
  ("\u{a0}-> ", :touched_arrow),
]

const instruments: List<(Text, Reason?)> = [
  ("b/y", none),
  ("b/y on 2026-01-01", none),
  ("b/SN #1", :stray_hash),
  ("b/y on 2026-02-30", :wrong_day),
  ("b/y/z", :wrong_name),
]

const endings: List<(Text, Reason?)> = [
  ("", none),
  ("\r\r", none),
  (" # SN#1 --> c/z", none),
  (" # yearly\rb/y -> c/z", :carriage_return),
  (" #yearly", :stray_hash),
  ("# yearly", :stray_hash),
]

test "whatever is wrong with a line, its refusal gives just the first reason" {
  (reference, arrow) = (each(references), each(arrows))
  for instrument in instruments {
    for ending in endings {
      parts = [reference, arrow, instrument, ending]
      input = "s/std -> a/x\n{parts.map(part => part.0).join("")}\n"
      match Reason.all.first_where(reason => parts.any(part => part.1 == reason)) {
        some(reason) => expect refusal_of("run - s/std", input) == "line 2: {reason.words}"
        none => expect output_of("run - s/std", input).starts_with("Rechecked ")
      }
    }
  }
}

test "bytes that aren't UTF-8 are refused in a name, and ignored in a comment" {
  file = concat(["a/x -> b/y # ", [0xb5], "g\na/x -> b/", [0xb5], "g"])
  expect refusal_of("run records.txt a/x", file: file) == "line 2: expected LAB/NAME -> LAB/NAME"
}
