// The trace's text. Examples come first, and then tests that read a step's line back, as a person
// would, to check that it can only be taken one way.

import json
import ./conditions { Condition }
import ./tests/helpers { accept_if, decided, group, reject_if, rule }

test "the trace shows every rule and group, and which of them carried" {
  decision = decided(group("group", :rejection_first, none, [
    group("group", :acceptance_first, none, [reject_if("yes"), accept_if("yes")]),
    group("group", :first_applicable, none, [
      accept_if("no"),
      reject_if("yes"),
      reject_if("yes"),
      accept_if("gap"),
    ]),
    reject_if("gap"),
  ]))
  expect decision.explain() == """
    group [rejection first]: reject, carried
      group [acceptance first]: accept
        reject if yes: reject
        accept if yes: accept
      group [first applicable]: reject, carried
        accept if no: not applicable
        reject if yes: reject, carried
        reject if yes: reject
        accept if gap: undetermined (might accept), missing gap
      reject if gap: undetermined (might reject), missing gap
    """
}

test "the trace points out a conflict, since no missing fact explains it" {
  decision = decided(group("group", :exactly_one, none, [accept_if("yes"), accept_if("yes")]))
  expect decision.missing == []
  expect decision.trace[0].line()
    == "group [exactly one]: undetermined (might accept or reject), several members apply"
}

test "a rule's step lists each of its missing facts once" {
  when = Condition<Text>.all_of([:fact("gap"), :fact("other_gap"), :negated(:fact("gap"))])
  decision = decided(rule("both", :accept, when))
  expect decision.explain() == "both: undetermined (might accept), missing gap, other_gap"
}

test "one missing fact can't read as two, or as none" {
  facts: List<Text> = ["q, by fallback", "r", "", `"s"`, `tag("é")`]
  when = Condition<Text>.all_of(facts.map(fact => Condition<Text>.fact(fact)))
  decision = rule("a", :accept, when).decide(Map())
  expect decision.missing == facts
  expect decision.explain()
    == `a: undetermined (might accept), missing "q, by fallback", r, "", "\"s\"", tag("é")`
}

test "any other missing fact is shown as it prints, apart from control characters" {
  fact = each("équipe", " a ", "a: b [c]", `a"b\`, "a\nb")
  policy = rule("a", :accept, :fact(fact))
  expect policy.decide(Map()).explain()
    == "a: undetermined (might accept), missing {fact.replace("\n", "\u{fffd}")}"
}

test "a line break in a name or a fact can't forge a step" {
  forged = "a\nsigned: accept, carried"
  policy = rule(forged, :reject, :fact(forged))
  decision = policy.decide(Map())
  shown = "a\u{fffd}signed: accept, carried"
  expect decision.explain() == "\"{shown}\": undetermined (might reject), missing \"{shown}\""
  expect decision.trace[0].name == forged and decision.missing == [forged]
}

test "spaces at the start of a name can't move its rule into another group" {
  inside = group("top", :rejection_first, none, [
    group("inner", :rejection_first, none, [rule("embargo", :reject, :always)]),
  ])
  outside = group("top", :rejection_first, none, [
    group("inner", :rejection_first, none, [rule("first", :reject, :always)]),
    rule("  embargo", :reject, :always),
  ])
  expect decided(inside).trace[2].line() == "    embargo: reject, carried"
  expect decided(outside).trace[3].line() == `  "  embargo": reject, carried`
}

test "a name can't make a rule that rejected read as one that accepted" {
  expect decided(rule("signed: accept, carried", :reject, :always)).explain()
    == `"signed: accept, carried": reject, carried`
}

test "blank or zero-width characters at the start of a name can't move its rule into another group" {
  name = each(
    "\u{2800}\u{2800}embargo",
    "\u{1d159}embargo",
    "\u{fff9}  embargo",
    "\u{13430}  embargo",
    "\u{13441}embargo",
    "\u{301}  embargo",
  )
  inner = group("a", :rejection_first, none, [rule("signed", :accept, :always)])
  decision = decided(group("top", :acceptance_first, none, [inner, rule(name, :reject, :always)]))
  expect decision.trace[3].name == name
  expect decision.explain() == """
    top [acceptance first]: accept, carried
      a [rejection first]: accept, carried
        signed: accept, carried
      "{name}": reject
    """
}

test "a look-alike colon in a name can't make a reject read as an accept" {
  name = "a{each("\u{a789}", "\u{ff1a}", "\u{2d0}")} accept, carried"
  expect decided(rule(name, :reject, :always)).explain() == "\"{name}\": reject, carried"
}

test "an ordinary name isn't put in quotes" {
  name = each("size limit (EU), 2nd", "a\\b", "a]", "a ", "!", "~")
  expect decided(rule(name, :accept, :always)).explain() == "{name}: accept, carried"
}

test "a name that isn't printable ASCII is put in quotes, where its letters stay readable" {
  name = each("équipe", "法務")
  expect decided(rule(name, :accept, :always)).explain() == "\"{name}\": accept, carried"

  control = each("a\nb", "a\u{1f}b", "a\u{7f}b")
  expect decided(rule(control, :accept, :always)).explain() == "\"a\u{fffd}b\": accept, carried"
}

test "a step that's more than 32 levels deep gives its depth as a number" {
  var policy = accept_if("no")
  for _ in 0..33 { policy = group("group", :exactly_one, none, [policy]) }

  lines = decided(policy).explain().split('\n').list()
  indent = " ".repeat(64)
  expect lines[32] == "{indent}group [exactly one]: not applicable"
  expect lines[33] == "{indent}[depth 33] accept if no: not applicable"
}

test "a deep step keeps its quotes, its fallback and its missing facts" {
  var policy = group("équipe", :exactly_one, :reject, [rule("late", :reject, :fact("a, b"))])
  for _ in 0..33 { policy = group("group", :first_applicable, none, [policy]) }

  decision = policy.decide(Map())
  expect decision.verdict == :reject and decision.missing == ["a, b"] and decision.needed == []

  indent = " ".repeat(64)
  expect decision.explain().lines().last_items(2) == [
    indent + `[depth 33] "équipe" [exactly one]: reject, carried, by fallback`,
    indent + `[depth 34] late: undetermined (might reject), missing "a, b"`,
  ]
}

// A name or a fact is made of these, so that it often has something that could be misread.
const pieces: List<Text> = [
  "a",
  "é",
  " ",
  "  ",
  "\u{a0}",
  "\u{3000}",
  "\u{200b}",
  "\u{3164}",
  "\"",
  "\\",
  "\n",
  ",",
  ":",
  ": accept",
  ", carried",
  ", by fallback",
  ", missing ",
  "[",
  "]",
  " [exactly one]",
  "[depth 33] ",
]

fn pieced(choices: [u8]) -> Text {
  choices.first_items(4).map(choice => pieces[Int(choice) % pieces.size]).join("")
}

type Depth = Int where 0 <= it <= 40

data Reading { depth: Int, name: Text, rest: Text }

// Returns what's in the quotes at the start of a text, and what comes after them.
fn cut_quoted(text: Str) -> (Text, Str)? {
  for end in 1..text.size {
    if text[end] == '"' and json.try_decode<Text>(text[..=end]) is some(inside) {
      return (inside, text[end + 1..])
    }
  }

  none
}

fn reading_of(line: Str) -> Reading? {
  var rest = line.trim_start()
  spaces = line.size - rest.size
  if spaces % 2 != 0 { return none }

  var depth = spaces / 2
  if rest.strip_prefix("[depth ") is some(marked) {
    (number, after) = marked.cut_text("] ")
    depth = try number.to_int()
    rest = try after
  }

  if rest.starts_with("\"") {
    (name, after) = try cut_quoted(rest)
    return Reading { depth, name, rest: after }
  }

  // Outside ASCII, any character might show as a gap or a colon in some font.
  name = rest.cut(':').0.cut_text(" [").0
  if name.is_empty() or name.starts_with(" ") or not name.is_ascii() { return none }
  Reading { depth, name, rest: rest[name.size..] }
}

test "a line gives back its step's depth, name and verdict, whatever the name" (
  choices: List<u8>,
  depth: Depth,
  verdict: Verdict,
  carried: Bool,
  kind: StepKind<Int>,
  fell_back: Bool,
) {
  name = pieced(choices)
  step = Step { name, depth, verdict, carried, kind, fell_back }
  plain = Step { ..step, name: "x", depth: 0 }.line()
  seen = name.replace("\n", "\u{fffd}")
  expect reading_of(step.line()) == Reading { depth, name: seen, rest: plain[1..] }
}

fn rule_step(name: Str) -> Step<Text> {
  Step { name, depth: 1, verdict: :reject, carried: false, kind: :rule([]) }
}

fn expect_name_reads_back(name: Str) {
  seen = printf.replace_control_chars(name)
  expect reading_of(rule_step(name).line()) == Reading { depth: 1, name: seen, rest: ": reject" }
}

test "any name at all reads back, apart from its control characters" (name: Text) {
  expect_name_reads_back(name)
}

test "no character can pass for an indent or a colon" {
  set_time_limit(120s)
  for code in 0..=0x10ffff {
    character = Char.of(u32(code)) else continue
    expect_name_reads_back("{character}  a")
    expect_name_reads_back("a{character} accept")
  }
}

test "printable ASCII needs quotes only for a leading space, a colon, a bracket or a quote mark" {
  characters = List.filled_by(95, at => Char(u8(32 + at)))
  expect characters.filter(char => rule_step("a{char}").line() != "  a{char}: reject")
    == ['"', ':', '[']
  expect characters.filter(char => rule_step("{char}a").line() != "  {char}a: reject")
    == [' ', '"', ':', '[']
  expect rule_step("").line() == `  "": reject`
}

// Reads a list of missing facts. Outside quotes, any comma ends a fact, and an empty one is unseen.
fn facts_in(list: Str) -> List<Text>? {
  var facts = List<Text>(), rest = list
  loop {
    if rest.starts_with("\"") {
      (fact, after) = try cut_quoted(rest)
      facts.push(fact)
      rest = after
    } else {
      fact = rest.cut(',').0
      if fact.is_empty() { return none }
      facts.push(fact)
      rest = rest[fact.size..]
    }

    if rest.is_empty() { return facts }
    rest = try rest.strip_prefix(", ")
  }
}

fn expect_facts_read_back<Fact: Shown + Copy + Owned>(name: Str, missing: List<Fact>) {
  if missing.is_empty() { return }

  verdict = Verdict.undetermined(:might_accept)
  line = Step { name, depth: 0, verdict, carried: false, kind: :rule(missing) }.line()
  reading = reading_of(line) else panic("the line can't be read")
  expect reading.name == printf.replace_control_chars(name)

  start = ": undetermined (might accept), missing "
  expect reading.rest.starts_with(start)
  expect facts_in(reading.rest[start.size..])
    == missing.map(fact => printf.replace_control_chars("{fact}"))
}

test "a line gives back each missing fact, whatever it holds" (
  name: List<u8>,
  facts: List<List<u8>>,
  any_facts: List<Text>,
) {
  expect_facts_read_back(pieced(name), facts.map(choices => pieced(choices)))
  expect_facts_read_back(pieced(name), any_facts)
}

// Some of these print with a comma or a quote mark that none of their parts has.
type Check = signed | tag(Text) | between(Int, Int) | one_of(List<Text>)

test "a line gives back each missing fact that isn't a text, as it prints" (checks: List<Check>) {
  expect_facts_read_back("a", checks)
}
