// Folds nested policies into one verdict: accept, reject, not applicable or undetermined.
//
// Fact is your own type for the yes-or-no questions that rules ask about a submission, and Duty
// is your own type for what has to be done about a verdict.

pub module

must only panic explicitly

part passes
part definitions/policies, definitions/trace, definitions/open, proofs/outcome_lemmas

import ./agenda { Agenda }
import ./combining {
  blocked, falls_back, is_conflict, spec_blocked, spec_falls_back, spec_is_conflict, spec_swaying,
  spec_verdict_with_fallback, spec_winning, swaying, verdict_with_fallback, winning,
}
import ./conditions
import ./steps

pub type Effect = combining.Effect
pub type Doubt = combining.Doubt
pub type Verdict = combining.Verdict
pub type Method = combining.Method
pub type Condition<Fact: Key + Copy> = conditions.Condition<Fact>
pub type Step<Fact> = steps.Step<Fact>
pub type StepKind<Fact> = steps.StepKind<Fact>

pub type Policy<Fact: Key + Copy + Owned, Duty: Copy + Owned> =
  | rule(Rule<Fact, Duty>)
  | group(Group<Fact, Duty>)

// Gives its effect if `when` holds, and is not applicable if it doesn't. If that can't be told, the
// rule is undetermined, and remembers its effect.
pub data Rule<Fact: Key + Copy + Owned, Duty: Copy + Owned> {
  name: Text,
  effect: Effect,
  when: Condition<Fact>,
  duties: List<Duty> = [],
}

pub data Group<Fact: Key + Copy + Owned, Duty: Copy + Owned> {
  name: Text,
  method: Method,
  members: List<Policy<Fact, Duty>>,
  // The group's verdict if no member accepts or rejects. The group is undetermined instead if
  // settling an undetermined member could give another verdict.
  fallback: Effect? = none,
}

pub data Decision<Fact: Key + Copy + Owned, Duty: Copy + Owned> {
  verdict: Verdict,
  // The duties of the rules whose accept or reject carried to the top, in the policy's order.
  duties: List<Duty>,
  // The facts that kept any rule from being evaluated, once each, in the policy's order.
  missing: List<Fact>,
  // A step for every rule and group, in the policy's order.
  trace: List<Step<Fact>>,
  // The duties that may still become owed as more facts are learned, in the policy's order.
  pending: List<PendingDuty<Duty>>,
  // The missing facts that are worth finding, once each, in the order in which the rules that
  // matter name them. If there are none, the verdict and the duties are final.
  needed: List<Fact>,
}

pub data PendingDuty<Duty: Copy + Owned> {
  duty: Duty,
  // The name of its rule. A rule's entries share it, or a long name with many duties would take
  // memory out of all proportion to the policy.
  rule: Frozen<Text>,
  // The verdict with which it would be owed.
  effect: Effect,
}

// Makes the facts for `decide`, by calling `look_up` on each fact that the policy mentions, in
// order. It should return none for one that's unavailable. Each is asked about once, however many
// rules use it, so that they all see the same answer. If `look_up` fails, so does this.
pub fn Policy.gather_facts<Fact: Key + Copy + Owned, Duty: Copy + Owned, E>(
  self,
  look_up: fn(Fact) -> Bool? fails E,
) -> Map<Fact, Bool> fails E {
  claim terminates
  claim never panics except ["deep recursion"]

  var mentioned = Set<Fact>(), facts = Map<Fact, Bool>()
  collect_facts(self, edit mentioned)
  for fact in mentioned {
    // No fact has an answer before its turn, so none is overwritten.
    invariant every done, _ in facts { not _rest.has(done) }

    if look_up(fact) is some(holds) { facts[fact] = holds }
  }

  facts
}

// Makes the facts for `decide` from those that are `given`, by calling `look_up` on only the facts
// that are needed. Each time, it asks about the first that it hasn't asked about, judged on all
// that's known by then. `look_up` should return none for one that's unavailable, and if it fails,
// so does this.
pub fn Policy.gather_needed_facts<Fact: Key + Copy + Owned, Duty: Copy + Owned, E>(
  self,
  given: Map<Fact, Bool>,
  look_up: fn(Fact) -> Bool? fails E,
) -> Map<Fact, Bool> fails E {
  claim terminates

  // It never asks about a fact that was given, or about one twice.
  claim before ask<Fact>(fact) { not given.has(fact) and ask<Fact>(fact) never called }

  // When it returns, each fact that's still needed has turned out to be unavailable.
  claim if succeeds {
    every fact: Fact {
      if needs(self, result, top_standing(self, result), fact) {
        not result.has(fact) and ask<Fact>(fact) returned none
      }
    }
  }

  var agenda = Agenda.new(self), facts = copy given, unavailable = Set<Fact>()
  for fact, holds in given { agenda.learn(fact, holds) }

  // With a `while`, `stet add` would warn each user that this loop may not end.
  for _ in 0..agenda.max_questions() {
    invariant every fact, holds in given { facts.get(fact) == some(holds) }
    invariant every fact in unavailable { not facts.has(fact) and ask<Fact>(fact) returned none }
    invariant every fact: Fact {
      if ask<Fact>(fact) called { facts.has(fact) or unavailable.has(fact) }
    }

    fact = agenda.next_needed() else break
    if facts.has(fact) or unavailable.has(fact) { continue }

    if ask(fact, look_up) is some(holds) {
      facts[fact] = holds
      agenda.learn(fact, holds)
    } else {
      unavailable.add(fact)
    }
  }

  // The agenda is only tested, and stopping too soon could lose a duty, so `decide` checks it.
  if not @decide(facts).needed.all(fact => unavailable.has(fact)) {
    panic("the agenda offers every fact that's needed")
  }

  facts
}

// A proof can't name the calls of a function that's passed in, but it can name this one's.
internal fn ask<Fact, E>(fact: Fact, look_up: fn(Fact) -> Bool? fails E) -> Bool? fails E {
  look_up(fact)
}

// Decides on one submission. A fact that isn't in `facts` is unavailable, and not false.
pub fn Policy.decide(self, facts: Map<Fact, Bool>) -> Decision<Fact, Duty> {
  // It returns, unless the policy is nested so deeply that the stack runs out.
  claim terminates
  claim never panics except ["deep recursion"]

  claim result.verdict == verdict_of(self, facts)
  claim identical(result.duties, duties_of(self, facts))
  claim every fact: Fact { result.missing.has(fact) == lacks(self, facts, fact) }
  claim result.missing.all_distinct(fact => fact)

  // A fact that was given is never called missing.
  claim every fact in result.missing { not facts.has(fact) }

  // The trace has a true step for every rule and group, in order, and nothing else.
  claim describes_all(result.trace, outline(self, facts), facts)

  claim identical(result.pending, pending_of(self, facts, top_standing(self, facts)))
  claim every fact: Fact {
    result.needed.has(fact) == needs(self, facts, top_standing(self, facts), fact)
  }

  claim result.needed.all_distinct(fact => fact)

  var missing = Set<Fact>()
  outcome = judge(self, facts, edit missing)

  var found = Findings<Fact, Duty> {}
  standing = Standing { carried: outcome.verdict.is_decisive() }
  collect_findings(outcome, 0, standing, edit found, proof_only(self), proof_only(facts))
  proof no_duties_unless_decisive(self, facts)

  Findings { trace, duties, pending, needed } = take found
  Decision {
    verdict: outcome.verdict,
    duties,
    missing: missing.keys(),
    trace,
    pending,
    needed: Set.of(needed).keys(),
  }
}

// Returns the trace as text for a person to read, with a line for each step.
pub fn Decision.explain<Fact: Key + Copy + Owned + Shown, Duty: Copy + Owned>(self) -> Text {
  claim terminates
  claim never panics

  @trace.map(step => step.line()).join("\n")
}
