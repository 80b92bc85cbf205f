// Runs the largest policies that README.md promises through a built program.

import verdicts { Condition, Group, Method, Policy, Rule }

type Sample = Policy<Int, Int>

fn rule(number: Int) -> Sample {
  :rule(Rule { name: "rule", effect: :accept, when: :fact(number), duties: [number] })
}

// Each rule has a fact of its own, so work that's quadratic in the facts wouldn't finish.
fn check_wide(count: Size) {
  members = List.filled_by(count, number => rule(number))
  policy: Sample = :group(Group { name: "wide", method: :rejection_first, members })
  decision = policy.decide(policy.gather_facts(fact => if fact % 2 == 0 { true } else { none }))
  if decision.verdict is not :accept { panic("wrong verdict") }
  if decision.duties != List.filled_by(count / 2, at => 2 * at) { panic("wrong duties") }
  if decision.missing != List.filled_by(count / 2, at => 2 * at + 1) { panic("wrong facts") }
  if decision.explain().lines().size != count + 1 { panic("wrong trace") }
  if decision.pending.map(entry => entry.duty) != decision.missing { panic("wrong pending duties") }
  if decision.needed != decision.missing { panic("wrong needed facts") }
}

// Each rule lacks a text of 70 characters. That needs quotes, and so does the rule's name.
fn check_long_facts(count: Size) {
  start = "{"f".repeat(61)}, "
  members = List.filled_by(count, number => Policy<Text, Int>.rule(Rule {
    name: "équipe",
    effect: :accept,
    when: :fact(start + number.zero_pad(7)),
  }))

  policy = Policy<Text, Int>.group(Group { name: "wide", method: :rejection_first, members })
  decision = policy.decide(Map())
  if decision.missing.size != count or decision.needed != decision.missing { panic("wrong facts") }

  expected = "\n  \"équipe\": undetermined (might accept), missing \"{start}"
  if decision.explain().count(expected) != count { panic("wrong text") }
}

fn check_deep(levels: Size) {
  var policy = rule(7)
  for level in 0..levels {
    policy = :group(Group { name: "deep", method: Method.all[level % 4], members: [policy] })
  }

  decision = policy.decide(policy.gather_facts(_ => true))
  if decision.verdict is not :accept or decision.duties != [7] { panic("wrong decision") }
  if decision.trace[levels].depth != levels { panic("wrong trace") }
  if decision.explain().lines().size != levels + 1 { panic("wrong text") }
}

// Each level is waiting for a fact of its own.
fn check_deep_condition(levels: Size) {
  var when = Condition<Int>.always
  for fact in 0..levels { when = :all_of([when, :fact(fact)]) }

  policy: Sample = :rule(Rule { name: "deep", effect: :reject, when })
  decision = policy.decide(policy.gather_facts(_ => none))
  if decision.verdict is not :undetermined(:might_reject) { panic("wrong verdict") }
  if decision.missing != List.filled_by(levels, fact => fact) { panic("wrong facts") }
}

// Only the last fact is true, so every one has to be asked about, in order.
fn check_gathering(policy: Sample, count: Size) {
  var asked = 0
  facts = policy.gather_needed_facts(Map(), fact => {
    if fact != asked { panic("wrong question") }
    asked += 1
    asked == count
  })

  decision = policy.decide(facts)
  if asked != count or decision.verdict is not :accept { panic("wrong decision") }
  if not decision.pending.is_empty() or not decision.needed.is_empty() { panic("not final") }
}

fn check_wide_gathering(count: Size) {
  members = List.filled_by(count, number => rule(number))
  check_gathering(:group(Group { name: "wide", method: :acceptance_first, members }), count)
}

// Each level has a rule of its own, or a part of a condition.
fn check_deep_gathering(levels: Size) {
  var policy = rule(0), when = Condition<Int>.fact(0)
  for level in 1..levels {
    policy =
      :group(Group { name: "deep", method: Method.all[level % 4], members: [policy, rule(level)] })
    when = :any_of([when, :fact(level)])
  }

  check_gathering(policy, levels)
  check_gathering(:rule(Rule { name: "deep", effect: :accept, when }), levels)
}

// Each rule is in a group that falls back on reject, so only a true fact gives an accept.
fn check_fallbacks(count: Size, levels: Size) {
  members = List.filled_by(count, number => rule(number))
  check_falling_back(
    :group(Group { name: "wide", method: :acceptance_first, members, fallback: :reject }),
    count,
  )

  var policy = rule(0)
  for level in 1..levels {
    policy = :group(Group {
      name: "deep",
      method: :acceptance_first,
      members: [policy, rule(level)],
      fallback: :reject,
    })
  }

  check_falling_back(policy, levels)
}

fn check_falling_back(policy: Sample, count: Size) {
  check_gathering(policy, count)

  decision = policy.decide(policy.gather_facts(_ => false))
  if decision.verdict is not :reject or not decision.duties.is_empty() { panic("wrong decision") }
  if decision.explain().count(", by fallback") != 1 { panic("wrong text") }
}

fn main() {
  check_wide(1_000_000)
  check_long_facts(1_000_000)
  check_deep(100_000)
  check_deep_condition(100_000)
  check_wide_gathering(1_000_000)
  check_deep_gathering(100_000)
  check_fallbacks(1_000_000, 100_000)
}
