// The laws that the package's users rely on. This file is only here for its proofs, so it can't be
// imported. The laws are proved with numbers for the facts and the duties.

part proofs/law_lemmas, proofs/open_lemmas

import ./combining {
  cannot_accept, cannot_reject, spec_blocked, spec_swaying, spec_verdict_with_fallback,
  spec_verdict_without_fallback, spec_winning,
}
import ./conditions { answer, awaits }
import ./verdicts {
  Condition, Effect, Group, Method, PendingDuty, Place, Policy, Standing, Step, Verdict, ask,
  blocks_effect, describes, duties_of, duties_of_first, lacks, member_matters, mentions, needs,
  outline, pending_of, pending_of_first, places_of, places_of_first, spec_member_standing,
  top_standing, verdict_of, verdicts_of,
}

pub type Sample = Policy<Int, Int>
pub type Facts = Map<Int, Bool>

// A rule or a fallback that might have rejected never lets a rejection-first group accept, however
// deep it is and whatever groups it's in, unless one of them overrules it with a certain accept.
pub proof fn possible_rejection_blocks(policy: Sample, facts: Facts) {
  require has_possible_rejection(policy, facts)

  claim if policy.decide(facts) returns decision {
    decision.verdict is :reject | :undetermined(:might_reject | :might_do_either)
  }

  rejection_is_passed_up(policy, facts)
}

// Whether a policy has a rejecting rule or fallback that isn't known not to apply, and isn't
// overruled.
pub spec fn has_possible_rejection(policy: Sample, facts: Facts) -> Bool {
  match policy {
    :rule(rule) => rule.effect is :reject and answer(rule.when, facts) != some(false)
    :group(group) => (group.fallback is some(:reject) and not has_decisive_member(group, facts))
      or any at in 0..group.members.size {
        has_possible_rejection(group.members[at], facts) and not overrules(group, at, facts)
      }
  }
}

pub spec fn has_decisive_member(group: Group<Int, Int>, facts: Facts) -> Bool {
  any member in group.members { verdict_of(member, facts) is :accept | :reject }
}

// Whether a group would disregard a rejection from the member at this position.
pub spec fn overrules(group: Group<Int, Int>, at: Int, facts: Facts) -> Bool {
  match group.method {
    :rejection_first | :exactly_one => false
    :acceptance_first => any member in group.members { verdict_of(member, facts) is :accept }
    :first_applicable => any earlier in 0..min(at, group.members.size) {
      verdict_of(group.members[earlier], facts) is :accept
    }
  }
}

// The other way round, a verdict only rejects, or says that it might have, because of such a rule
// or fallback, or of members that overlap in an exactly-one group.
pub proof fn rejection_has_a_cause(policy: Sample, facts: Facts) {
  require not has_possible_rejection(policy, facts), not has_overlap(policy, facts)

  claim if policy.decide(facts) returns decision {
    decision.verdict is :accept | :not_applicable | :undetermined(:might_accept)
  }

  rejection_comes_from_below(policy, facts)
}

// Whether a policy has an exactly-one group with two members that apply or might, and that group
// isn't overruled.
pub spec fn has_overlap(policy: Sample, facts: Facts) -> Bool {
  :group(group) = policy else return false
  members = group.members
  (group.method is :exactly_one and any second in 0..members.size {
    verdict_of(members[second], facts) is not :not_applicable
      and any first in 0..second { verdict_of(members[first], facts) is not :not_applicable }
  })
    or any at in 0..members.size {
      has_overlap(members[at], facts) and not overrules(group, at, facts)
    }
}

// Reordering a rejection-first or acceptance-first group, at any depth, never changes the verdict.
pub proof fn order_is_ignored(a: Sample, b: Sample, facts: Facts) {
  require is_reordering(a, b)

  claim if a.decide(facts) returns first {
    if b.decide(facts) returns second { first.verdict == second.verdict }
  }

  reordering_keeps_verdict(a, b, facts)
}

// Whether two policies differ only in the order of some rejection-first or acceptance-first groups,
// none of which is inside another. Any other reordering of such groups is a chain of these.
pub spec fn is_reordering(a: Sample, b: Sample) -> Bool {
  :group(left) = a else return identical(a, b)
  :group(right) = b else return false
  if left.method != right.method or left.fallback != right.fallback { return false }
  if left.members.size != right.members.size { return false }

  (left.method is :rejection_first | :acceptance_first
      and is_permutation(left.members, right.members))
    or every at in 0..left.members.size { is_reordering(left.members[at], right.members[at]) }
}

// A verdict never rests on a guess. Learning more facts can only settle or narrow an undetermined
// verdict, and only to something that it said it might be.
pub proof fn more_facts_only_narrow(policy: Sample, facts: Facts, more: Facts) {
  require extends(more, facts)

  claim if policy.decide(facts) returns early {
    if policy.decide(more) returns late { narrows(late.verdict, early.verdict) }
  }

  verdict_narrows(policy, facts, more)
}

pub spec fn extends(more: Facts, facts: Facts) -> Bool {
  every fact, holds in facts { more.get(fact) == some(holds) }
}

pub spec fn narrows(late: Verdict, early: Verdict) -> Bool {
  match early {
    :accept | :reject | :not_applicable => late == early
    :undetermined(:might_accept) => cannot_reject(late)
    :undetermined(:might_reject) => cannot_accept(late)
    :undetermined(:might_do_either) => true
  }
}

// A group with a fallback is never not applicable, and gives the fallback if all its members are.
pub proof fn fallback_breaks_silence(group: Group<Int, Int>, facts: Facts) {
  require group.fallback is not none

  claim if Sample.group(group).decide(facts) returns decision {
    decision.verdict is not :not_applicable
  }

  claim if Sample.group(group).decide(facts) returns decision {
    if every member in group.members { verdict_of(member, facts) is :not_applicable } {
      (group.fallback, decision.verdict) is (some(:accept), :accept) | (some(:reject), :reject)
    }
  }
}

// A group's fallback never changes its duties, nor its verdict if a member accepts or rejects.
pub proof fn members_come_before_fallback(group: Group<Int, Int>, facts: Facts) {
  claim if Sample.group(group).decide(facts) returns decision {
    if Sample.group(Group { ..group, fallback: none }).decide(facts) returns plain {
      decision.duties == plain.duties
        and (decision.verdict == plain.verdict or not has_decisive_member(group, facts))
    }
  }
}

// If no member accepts or rejects, a group gives its fallback exactly when no member could take
// that back, by turning out to do what it said it might.
pub proof fn fallback_is_withheld_only_if_a_guess(
  method: Method,
  fallback: Effect,
  members: [Verdict],
) {
  require not members.has(:accept), not members.has(:reject)

  claim (spec_verdict_with_fallback(method, fallback, members) == fallback.verdict())
      == every at in 0..members.size {
        keeps_fallback(method, fallback, members, at, :accept)
          and keeps_fallback(method, fallback, members, at, :reject)
      } by {
    cases method
  }
}

// Whether the member at this position can't come to say this, or the group would then still agree
// with its fallback.
pub spec fn keeps_fallback(
  method: Method,
  fallback: Effect,
  members: [Verdict],
  at: Int,
  said: Verdict,
) -> Bool {
  if not (0 <= at < members.size and narrows(said, members[at])) { return true }
  spec_verdict_with_fallback(method, fallback, members[..at] + [said] + members[at + 1..])
    == fallback.verdict()
}

// In a first-applicable group, no member wins after one that has a fallback, itself or at any
// depth.
pub proof fn fallback_shuts_out_later_members(
  members: [Sample],
  facts: Facts,
  at: Int,
  later: Int,
) {
  require 0 <= at < later < members.size, has_fallback(members[at])

  claim not spec_winning(:first_applicable, verdicts_of(members, facts), later)

  fallback_is_passed_up(members[at], facts)
}

pub spec fn has_fallback(policy: Sample) -> Bool {
  :group(group) = policy else return false
  group.fallback is not none or any member in group.members { has_fallback(member) }
}

// A duty is returned exactly when its rule applied, and its verdict carried all the way to the top.
pub proof fn duties_are_those_that_carried(policy: Sample, facts: Facts, duty: Int) {
  claim if policy.decide(facts) returns decision {
    decision.duties.has(duty) == is_carried(duty, decision.verdict, policy, facts)
  }

  // Nobody is told to act on a submission that hasn't been accepted or rejected.
  claim if policy.decide(facts) returns decision {
    decision.verdict is :accept | :reject or not decision.duties.has(duty)
  }

  duty_is_carried(policy, facts, duty)
}

// Whether a rule with this duty gave this accept or reject, and so did every group above it, with
// nothing ahead of it in a first-applicable group.
pub spec fn is_carried(duty: Int, verdict: Verdict, policy: Sample, facts: Facts) -> Bool {
  if verdict is not (:accept | :reject) or verdict_of(policy, facts) != verdict { return false }

  match policy {
    :rule(rule) => rule.duties.has(duty)
    :group(group) => any at in 0..group.members.size {
      is_carried(duty, verdict, group.members[at], facts)
        and (group.method is not :first_applicable or every earlier in 0..at {
          verdict_of(group.members[earlier], facts) is :not_applicable
        })
    }
  }
}

// A trace starts with the whole policy, and gives the verdict that the caller got.
pub proof fn trace_starts_with_the_verdict(policy: Sample, facts: Facts) {
  claim if policy.decide(facts) returns decision {
    decision.trace.first() is some(top)
      and top.depth == 0
      and top.verdict == decision.verdict
      and top.carried == (decision.verdict is :accept | :reject)
  }
}

// The duties that are returned are those of the rules that the trace marks as carried, in order.
pub proof fn trace_accounts_for_duties(policy: Sample, facts: Facts) {
  spec places = outline(policy, facts)

  claim if policy.decide(facts) returns decision {
    decision.trace.size == places.size
      and every at in 0..places.size { decision.trace[at].carried == places[at].carried }
  }

  claim if policy.decide(facts) returns decision { decision.duties == carried_duties(places) }

  // A step that disagrees with the decision is never shown as a reason for it.
  claim if policy.decide(facts) returns decision {
    every step in decision.trace {
      not step.carried or (step.verdict is :accept | :reject and step.verdict == decision.verdict)
    }
  }

  places_give_duties(policy, facts, 0, verdict_of(policy, facts) is :accept | :reject)
}

pub spec fn carried_duties(places: [Place<Int, Int>]) -> [Int] {
  places.flat_map(place => duties_at(place))
}

pub spec fn duties_at(place: Place<Int, Int>) -> [Int] {
  if place.carried and place.policy is :rule(rule) { rule.duties } else { [] }
}

// A rule that can't be evaluated names some fact, and none that was given. No other rule names any.
pub proof fn undetermined_rules_name_facts(policy: Sample, facts: Facts) {
  claim if policy.decide(facts) returns decision {
    every step in decision.trace { names_facts_if_undetermined(step, facts) }
  }

  prove every place in outline(policy, facts) {
    every step: Step<Int> {
      if describes(step, place, facts) { names_facts_if_undetermined(step, facts) }
    }
  } by {
    if place.policy is :rule(rule) { something_is_awaited(rule.when, facts) }
  }
}

pub spec fn names_facts_if_undetermined(step: Step<Int>, facts: Facts) -> Bool {
  :rule(missing) = step.kind else return true
  missing.is_empty() == (step.verdict is not :undetermined(_))
    and every fact in missing { not facts.has(fact) }
}

// A decision lists as missing just the facts that the steps of its trace do.
pub proof fn trace_accounts_for_missing_facts(policy: Sample, facts: Facts) {
  claim if policy.decide(facts) returns decision {
    every fact: Int {
      decision.missing.has(fact)
        == any step in decision.trace { step.kind is :rule(missing) and missing.has(fact) }
    }
  }

  prove every fact: Int {
    lacks(policy, facts, fact)
      == any place in outline(policy, facts) { is_awaited_at(place, facts, fact) }
  } by {
    places_await(policy, facts, 0, verdict_of(policy, facts) is :accept | :reject, fact)
  }
}

// The list is all that I need: once I've supplied the missing facts, every rule can be evaluated.
pub proof fn missing_facts_are_enough(policy: Sample, facts: Facts, more: Facts) {
  require extends(more, facts)

  claim if policy.decide(facts) returns early {
    if policy.decide(more) returns late {
      if every fact in early.missing { more.has(fact) } { late.missing.is_empty() }
    }
  }

  prove every fact: Int {
    if lacks(policy, more, fact) { lacks(policy, facts, fact) }
  } by {
    still_lacks(policy, facts, more, fact)
  }
}

// No duty takes me by surprise: whatever I learn later, each duty that's then owed was already
// owed, or was pending with that verdict as its effect.
pub proof fn no_duty_is_a_surprise(policy: Sample, facts: Facts, more: Facts, duty: Int) {
  require extends(more, facts)

  claim if policy.decide(facts) returns early {
    if policy.decide(more) returns late {
      if late.duties.has(duty) {
        early.duties.has(duty) or is_pending(early.pending, duty, late.verdict)
      }
    }
  }

  if verdict_of(policy, more) is :accept | :reject {
    spec effect: Effect = if verdict_of(policy, more) is :accept { :accept } else { :reject }
    duty_is_foreseen(policy, facts, more, top_standing(policy, facts), effect, duty)
  }
}

pub spec fn is_pending(pending: [PendingDuty<Int>], duty: Int, verdict: Verdict) -> Bool {
  any entry in pending {
    entry.duty == duty and (entry.effect, verdict) is (:accept, :accept) | (:reject, :reject)
  }
}

// Learning only facts that aren't needed never changes the verdict or the duties. So a decision
// with no needed fact is final.
pub proof fn only_needed_facts_count(policy: Sample, facts: Facts, more: Facts) {
  require extends(more, facts)

  claim if policy.decide(facts) returns early {
    if policy.decide(more) returns late {
      if every fact in early.needed { not more.has(fact) } {
        late.verdict == early.verdict and late.duties == early.duties
      }
    }
  }

  if learns_nothing_needed(policy, facts, more, top_standing(policy, facts)) {
    decision_stays(policy, facts, more)
  }
}

// I'm never sent after a fact that isn't missing, and so never after one that I gave.
pub proof fn needed_facts_are_missing(policy: Sample, facts: Facts, fact: Int) {
  claim if policy.decide(facts) returns decision {
    if decision.needed.has(fact) { decision.missing.has(fact) and not facts.has(fact) }
  }

  needed_is_lacked(policy, facts, top_standing(policy, facts), fact)
}

// Stands for any lookup at all: it may give a different answer each time, or fail.
pub port Source {
  look_up(fact: Int) -> Bool? fails Outage
}

pub data Outage {}

pub fn gather_from_source(policy: Sample) -> Facts {
  // Each answer is kept as it was given, and nothing else is, so an unavailable fact is left out.
  claim if succeeds {
    every fact: Int {
      (result.get(fact) == some(true)) == (Source.look_up(fact) returned some(true))
    }
  }

  claim if succeeds {
    every fact: Int {
      (result.get(fact) == some(false)) == (Source.look_up(fact) returned some(false))
    }
  }

  // It asks about every fact that the policy mentions.
  claim if succeeds {
    every fact: Int {
      if mentions(policy, fact) { Source.look_up(fact) returned _ }
    }
  }

  // It asks about nothing else, and never twice.
  claim before Source.look_up(fact) { mentions(policy, fact) and Source.look_up(fact) never called }

  // A lookup that fails isn't taken for an unavailable fact.
  claim fails == (Source.look_up failed _)

  policy.gather_facts(fact => Source.look_up(fact))
}

// A lookup that always gives the same answers, for the law below.
pub fn gather_from_map(policy: Sample, known: Facts) -> Facts {
  claim every fact: Int {
    result.get(fact) == if mentions(policy, fact) { known.get(fact) } else { none }
  }

  policy.gather_facts(fact => known.get(fact))
}

// Gathering leaves out nothing that matters: I get what I would have got by passing all that I
// know.
pub proof fn gathering_loses_nothing(policy: Sample, known: Facts) {
  claim if gather_from_map(policy, known) returns gathered {
    if policy.decide(gathered) returns a {
      if policy.decide(known) returns b {
        a.verdict == b.verdict
          and a.duties == b.duties
          and every fact: Int { a.missing.has(fact) == b.missing.has(fact) }
      }
    }
  }

  prove every gathered: Facts {
    if agree_on(policy, gathered, known) { means_the_same(policy, gathered, known) }
  } by {
    other_facts_are_ignored(policy, gathered, known)
  }
}

pub fn gather_needed_from_source(policy: Sample, given: Facts) -> Facts {
  // It returns my facts and the answers as they were given, and nothing else.
  claim if succeeds {
    every fact: Int {
      (result.get(fact) == some(true))
        == (given.get(fact) == some(true) or Source.look_up(fact) returned some(true))
    }
  }

  claim if succeeds {
    every fact: Int {
      (result.get(fact) == some(false))
        == (given.get(fact) == some(false) or Source.look_up(fact) returned some(false))
    }
  }

  // Each lookup is a call of `ask`, so the claims on `gather_needed_facts` cover them all.
  claim every fact: Int { (Source.look_up(fact) called) == (ask<Int>(fact) called) }
  claim Source.look_up.calls.size == ask<Int>.calls.size
  claim every fact: Int {
    (Source.look_up(fact) returned none) == (ask<Int>(fact) returned none)
  }

  // It doesn't return until it has asked about every fact that's still needed.
  claim if succeeds {
    every fact: Int {
      if needs(policy, result, top_standing(policy, result), fact) { ask<Int>(fact) returned none }
    }
  }

  // If a lookup fails, so does this, and it asks no more.
  claim fails == (Source.look_up failed _)
  claim before Source.look_up(_) { not (Source.look_up failed _) }

  policy.gather_needed_facts(given, fact => Source.look_up(fact))
}

// A lookup that always gives the same answers, for the law below.
pub fn gather_needed_from_map(policy: Sample, given: Facts, answers: Facts) -> Facts {
  claim every ask<Int>(fact) returned found { found == answers.get(fact) }
  claim extends(result, given)
  claim every fact, holds in result {
    given.get(fact) == some(holds) or answers.get(fact) == some(holds)
  }

  claim every fact: Int {
    if needs(policy, result, top_standing(policy, result), fact) {
      not result.has(fact) and not answers.has(fact)
    }
  }

  policy.gather_needed_facts(given, fact => answers.get(fact))
}

// Gathering only what's needed gives the same verdict and duties as looking up everything, where a
// fact that I gave takes the place of the lookup's answer.
pub proof fn gathering_what_is_needed_is_enough(
  policy: Sample,
  given: Facts,
  answers: Facts,
  everything: Facts,
) {
  require every fact: Int {
    everything.get(fact) == if given.has(fact) { given.get(fact) } else { answers.get(fact) }
  }

  claim if gather_needed_from_map(policy, given, answers) returns gathered {
    if policy.decide(gathered) returns a {
      if policy.decide(everything) returns b { a.verdict == b.verdict and a.duties == b.duties }
    }
  }

  prove every gathered: Facts {
    if extends(everything, gathered)
        and learns_nothing_needed(policy, gathered, everything, top_standing(policy, gathered)) {
      verdict_of(policy, everything) == verdict_of(policy, gathered)
        and duties_of(policy, everything) == duties_of(policy, gathered)
    }
  } by {
    decision_stays(policy, gathered, everything)
  }
}
