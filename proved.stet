// The laws that the package's users rely on. This file is only here for its proofs, so it can't be
// imported. The laws are proved with numbers for the facts and the duties.

import ./combining { cannot_reject, combined }
import ./conditions { answer }
import ./verdicts { Method, Policy, Verdict, verdict_of }

pub type Sample = Policy<Int, Int>
pub type Facts = Map<Int, Bool>

// A rule that might have rejected never lets a rejection-first group accept.
pub proof fn possible_rejection_blocks(policy: Sample, facts: Facts) {
  require has_possible_rejection(policy, facts)

  claim if policy.decide(facts) returns decision {
    decision.verdict is :reject | :undetermined(:might_reject | :might_do_either)
  }

  rejection_is_passed_up(policy, facts)
}

// Whether a rejecting rule that isn't known not to apply has only rejection-first groups above it.
pub spec fn has_possible_rejection(policy: Sample, facts: Facts) -> Bool {
  match policy {
    :rule(rule) => rule.effect is :reject and answer(rule.when, facts) != some(false)
    :group(group) => group.method is :rejection_first
      and any member in group.members { has_possible_rejection(member, facts) }
  }
}

proof fn rejection_is_passed_up(policy: Sample, facts: Facts) {
  claim if has_possible_rejection(policy, facts) { not cannot_reject(verdict_of(policy, facts)) }

  if policy is :group(group) {
    prove every member in group.members {
      if has_possible_rejection(member, facts) { not cannot_reject(verdict_of(member, facts)) }
    } by {
      rejection_is_passed_up(member, facts)
    }
  }
}

// Reordering a rejection-first or acceptance-first group, at any depth, never changes the verdict.
pub proof fn order_is_ignored(a: Sample, b: Sample, facts: Facts) {
  require is_reordering(a, b)

  claim if a.decide(facts) returns first {
    if b.decide(facts) returns second { first.verdict == second.verdict }
  }

  reordering_keeps_verdict(a, b, facts)
}

// Whether two policies differ only in the order of some groups whose method ignores it.
pub spec fn is_reordering(a: Sample, b: Sample) -> Bool {
  :group(left) = a else return identical(a, b)
  :group(right) = b else return false
  if left.method != right.method or left.members.size != right.members.size { return false }

  (left.method is :rejection_first | :acceptance_first
      and is_permutation(left.members, right.members))
    or every at in 0..left.members.size { is_reordering(left.members[at], right.members[at]) }
}

proof fn reordering_keeps_verdict(a: Sample, b: Sample, facts: Facts) {
  require is_reordering(a, b)

  claim verdict_of(a, facts) == verdict_of(b, facts)

  if a is :group(left) and b is :group(right) {
    spec before = left.members.map(member => verdict_of(member, facts))
    spec after = right.members.map(member => verdict_of(member, facts))
    if left.method is :rejection_first | :acceptance_first
        and is_permutation(left.members, right.members) {
      permutation_map(left.members, right.members, member => verdict_of(member, facts))
      combining_ignores_order(left.method, before, after)
    } else {
      prove every at in 0..before.size { before[at] == after[at] } by {
        reordering_keeps_verdict(left.members[at], right.members[at], facts)
      }

      prove before == after
    }
  }
}

proof fn combining_ignores_order(method: Method, a: [Verdict], b: [Verdict]) {
  require method is :rejection_first | :acceptance_first, is_permutation(a, b)

  claim combined(method, a) == combined(method, b)
}
