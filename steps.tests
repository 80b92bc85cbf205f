// Reads a step's line back, as a person would, to check that it can only be taken one way.

import json

// A name is made of these, so that it often has something that could be misread.
const pieces: List<Text> = [
  "a",
  "é",
  " ",
  "  ",
  "\u{a0}",
  "\u{3000}",
  "\u{200b}",
  "\u{3164}",
  "\"",
  "\\",
  ":",
  ": accept",
  ", carried",
  ", by fallback",
  "[",
  "]",
  " [exactly one]",
  "[depth 33] ",
]

type Depth = Int where 0 <= it <= 40

data Reading { depth: Int, name: Text, rest: Text }

fn reading_of(line: Str) -> Reading? {
  var rest = line.trim_start()
  spaces = line.size - rest.size
  if spaces % 2 != 0 { return none }

  var depth = spaces / 2
  if rest.strip_prefix("[depth ") is some(marked) {
    (number, after) = marked.cut_text("] ")
    depth = try number.to_int()
    rest = try after
  }

  if rest.starts_with("\"") {
    for end in 1..rest.size {
      if rest[end] == '"' and json.try_decode<Text>(rest[..=end]) is some(name) {
        return Reading { depth, name, rest: rest[end + 1..] }
      }
    }

    return none
  }

  // Outside ASCII, any character might show as a gap or a colon in some font.
  name = rest.cut(':').0.cut_text(" [").0
  if name.is_empty() or name.starts_with(" ") or not name.is_ascii() { return none }
  Reading { depth, name, rest: rest[name.size..] }
}

test "a line gives back its step's depth, name and verdict, whatever the name" (
  choices: List<u8>,
  depth: Depth,
  verdict: Verdict,
  carried: Bool,
  kind: StepKind<Int>,
  fell_back: Bool,
) {
  name = choices.first_items(4).map(choice => pieces[Int(choice) % pieces.size]).join("")
  step = Step { name, depth, verdict, carried, kind, fell_back }
  plain = Step { ..step, name: "x", depth: 0 }.line()
  expect reading_of(step.line()) == Reading { depth, name, rest: plain[1..] }
}

fn rule_step(name: Str) -> Step<Text> {
  Step { name, depth: 1, verdict: :reject, carried: false, kind: :rule([]) }
}

fn expect_name_reads_back(name: Str) {
  seen = printf.replace_control_chars(name)
  expect reading_of(rule_step(name).line()) == Reading { depth: 1, name: seen, rest: ": reject" }
}

test "any name at all reads back, apart from its control characters" (name: Text) {
  expect_name_reads_back(name)
}

test "no character can pass for an indent or a colon" {
  set_time_limit(120s)
  for code in 0..=0x10ffff {
    character = Char.of(u32(code)) else continue
    expect_name_reads_back("{character}  a")
    expect_name_reads_back("a{character} accept")
  }
}

test "printable ASCII needs quotes only for a leading space, a colon, a bracket or a quote mark" {
  characters = List.filled_by(95, at => Char(u8(32 + at)))
  expect characters.filter(char => rule_step("a{char}").line() != "  a{char}: reject")
    == ['"', ':', '[']
  expect characters.filter(char => rule_step("{char}a").line() != "  {char}a: reject")
    == [' ', '"', ':', '[']
  expect rule_step("").line() == `  "": reject`
}
