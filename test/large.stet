// Runs the largest policies that README.md promises through a built program.

import verdicts { Condition, Effect, Group, Method, Policy, Rule }

type Sample = Policy<Int, Int>

fn rule(number: Int) -> Sample {
  :rule(Rule { name: "rule", effect: :accept, when: :fact(number), duties: [number] })
}

// Each rule has a fact of its own, so work that's quadratic in the facts wouldn't finish.
fn wide_group(count: Size, method: Method, fallback: Effect?) -> Sample {
  members = List.filled_by(count, number => rule(number))
  :group(Group { name: "wide", method, members, fallback })
}

// Each level has a rule of its own, and the levels take turns at the methods.
fn deep_group(levels: Size, methods: [Method], fallback: Effect?) -> Sample {
  var policy = rule(0)
  for level in 1..levels {
    method = methods[level % methods.size]
    policy = :group(Group { name: "deep", method, members: [policy, rule(level)], fallback })
  }

  policy
}

// Each level of the rule's condition has a fact of its own.
fn deep_rule(levels: Size) -> Sample {
  var when = Condition<Int>.fact(0)
  for level in 1..levels { when = :any_of([when, :fact(level)]) }
  :rule(Rule { name: "deep", effect: :accept, when })
}

fn check_wide(count: Size) {
  policy = wide_group(count, :rejection_first, none)
  decision = policy.decide(policy.gather_facts(fact => if fact % 2 == 0 { true } else { none }))
  if decision.verdict is not :accept { panic("wrong verdict") }
  if decision.duties != List.filled_by(count / 2, at => 2 * at) { panic("wrong duties") }
  if decision.missing != List.filled_by(count / 2, at => 2 * at + 1) { panic("wrong facts") }
  if decision.explain().lines().size != count + 1 { panic("wrong trace") }
  if decision.pending.map(entry => entry.duty) != decision.missing { panic("wrong pending duties") }
  if decision.needed != decision.missing { panic("wrong needed facts") }
}

// Each rule lacks a text of 70 characters. That needs quotes, and so does the rule's name.
fn check_long_facts(count: Size) {
  start = "{"f".repeat(61)}, "
  members = List.filled_by(count, number => Policy<Text, Int>.rule(Rule {
    name: "équipe",
    effect: :accept,
    when: :fact(start + number.zero_pad(7)),
  }))

  policy = Policy<Text, Int>.group(Group { name: "wide", method: :rejection_first, members })
  decision = policy.decide(Map())
  if decision.missing.size != count or decision.needed != decision.missing { panic("wrong facts") }

  expected = "\n  \"équipe\": undetermined (might accept), missing \"{start}"
  if decision.explain().count(expected) != count { panic("wrong text") }
}

fn check_deep(levels: Size) {
  var policy = rule(7)
  for level in 0..levels {
    policy = :group(Group { name: "deep", method: Method.all[level % 4], members: [policy] })
  }

  decision = policy.decide(policy.gather_facts(_ => true))
  if decision.verdict is not :accept or decision.duties != [7] { panic("wrong decision") }
  if decision.trace[levels].depth != levels { panic("wrong trace") }
  if decision.explain().lines().size != levels + 1 { panic("wrong text") }
}

// Each level is waiting for a fact of its own.
fn check_deep_condition(levels: Size) {
  var when = Condition<Int>.always
  for fact in 0..levels { when = :all_of([when, :fact(fact)]) }

  policy: Sample = :rule(Rule { name: "deep", effect: :reject, when })
  decision = policy.decide(policy.gather_facts(_ => none))
  if decision.verdict is not :undetermined(:might_reject) { panic("wrong verdict") }
  if decision.missing != List.filled_by(levels, fact => fact) { panic("wrong facts") }
}

fn check_gathering(policy: Sample, count: Size) {
  // Only the last fact is true, so every one has to be asked about, in order.
  var asked = 0
  facts = policy.gather_needed_facts(Map(), fact => {
    if fact != asked { panic("wrong question") }
    asked += 1
    asked == count
  })

  decision = policy.decide(facts)
  if asked != count or decision.verdict is not :accept { panic("wrong decision") }
  if not decision.pending.is_empty() or not decision.needed.is_empty() { panic("not final") }

  // If no fact is true, only the innermost group can fall back, and those above it agree with it.
  fallback = if policy is :group(top) { top.fallback } else { none }
  silent = policy.decide(policy.gather_facts(_ => false))
  if silent.verdict != (fallback?.verdict() else :not_applicable) { panic("wrong verdict") }
  if not silent.duties.is_empty() { panic("wrong duties") }

  marks = if fallback is none { 0 } else { 1 }
  if silent.explain().count(", by fallback") != marks { panic("wrong text") }
}

fn main() {
  check_wide(1_000_000)
  check_long_facts(1_000_000)
  check_deep(100_000)
  check_deep_condition(100_000)

  check_gathering(wide_group(1_000_000, :acceptance_first, none), 1_000_000)
  check_gathering(wide_group(1_000_000, :acceptance_first, :reject), 1_000_000)
  check_gathering(deep_group(100_000, Method.all, none), 100_000)
  check_gathering(deep_group(100_000, [:acceptance_first], :reject), 100_000)
  check_gathering(deep_rule(100_000), 100_000)
}
