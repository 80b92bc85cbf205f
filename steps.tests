// Reads a step's line back, as a person would, to check that it can only be taken one way.

import json

// A name is made of these, so that it often has something that could be misread.
const pieces: List<Text> = [
  "a",
  "é",
  " ",
  "  ",
  "\u{a0}",
  "\u{3000}",
  "\u{200b}",
  "\u{3164}",
  "\"",
  "\\",
  ":",
  ": accept",
  ", carried",
  ", by fallback",
  "[",
  "]",
  " [exactly one]",
  "[depth 33] ",
]

// The pieces that show as nothing, or as a gap.
const unseen: List<Char> = [' ', '\u{a0}', '\u{3000}', '\u{200b}', '\u{3164}']

type Depth = Int where 0 <= it <= 40

data Reading { depth: Int, name: Text, rest: Text }

fn reading_of(line: Str) -> Reading? {
  var rest = line.trim_start()
  spaces = line.size - rest.size
  if spaces % 2 != 0 or unseen.has(try rest.char_list().first()) { return none }

  var depth = spaces / 2
  if rest.strip_prefix("[depth ") is some(marked) {
    (number, after) = marked.cut_text("] ")
    depth = try number.to_int()
    rest = try after
  }

  if rest.starts_with("\"") {
    for end in 1..rest.size {
      if rest[end] == '"' and json.try_decode<Text>(rest[..=end]) is some(name) {
        return Reading { depth, name, rest: rest[end + 1..] }
      }
    }

    return none
  }

  name = rest.cut(':').0.cut_text(" [").0
  Reading { depth, name, rest: rest[name.size..] }
}

test "a line gives back its step's depth, name and verdict, whatever the name" (
  choices: List<u8>,
  depth: Depth,
  verdict: Verdict,
  carried: Bool,
  kind: StepKind<Int>,
  fell_back: Bool,
) {
  name = choices.first_items(4).map(choice => pieces[Int(choice) % pieces.size]).join("")
  step = Step { name, depth, verdict, carried, kind, fell_back }
  plain = Step { ..step, name: "x", depth: 0 }.line()
  expect reading_of(step.line()) == Reading { depth, name, rest: plain[1..] }
}
