// Runs the largest policies that README.md promises through a built program.

import verdicts { Condition, Group, Method, Policy, Rule }

type Sample = Policy<Int, Int>

fn rule(number: Int) -> Sample {
  :rule(Rule { name: "rule", effect: :accept, when: :fact(number), duties: [number] })
}

// Each rule has a fact of its own, so work that's quadratic in the facts wouldn't finish.
fn check_wide(count: Size) {
  members = List.filled_by(count, number => rule(number))
  policy: Sample = :group(Group { name: "wide", method: :rejection_first, members })
  decision = policy.decide(policy.gather_facts(fact => if fact % 2 == 0 { true } else { none }))
  if decision.verdict is not :accept { panic("wrong verdict") }
  if decision.duties != List.filled_by(count / 2, at => 2 * at) { panic("wrong duties") }
  if decision.missing != List.filled_by(count / 2, at => 2 * at + 1) { panic("wrong facts") }
  if decision.explain().lines().size != count + 1 { panic("wrong trace") }
}

fn check_deep(levels: Size) {
  var policy = rule(7)
  for level in 0..levels {
    policy = :group(Group { name: "deep", method: Method.all[level % 4], members: [policy] })
  }

  decision = policy.decide(policy.gather_facts(_ => true))
  if decision.verdict is not :accept or decision.duties != [7] { panic("wrong decision") }
  if decision.trace[levels].depth != levels { panic("wrong trace") }
  if decision.explain().lines().size != levels + 1 { panic("wrong text") }
}

// Each level is waiting for a fact of its own.
fn check_deep_condition(levels: Size) {
  var when = Condition<Int>.always
  for fact in 0..levels { when = :all_of([when, :fact(fact)]) }

  policy: Sample = :rule(Rule { name: "deep", effect: :reject, when })
  decision = policy.decide(policy.gather_facts(_ => none))
  if decision.verdict is not :undetermined(:might_reject) { panic("wrong verdict") }
  if decision.missing != List.filled_by(levels, fact => fact) { panic("wrong facts") }
}

fn main() {
  check_wide(1_000_000)
  check_deep(100_000)
  check_deep_condition(100_000)
}
