// Folds nested policies into one verdict: accept, reject, not applicable or undetermined.
//
// Fact is your own type for the yes-or-no questions that rules ask about a submission, and Duty
// is your own type for what has to be done about a verdict.

pub module

part meaning, proofs/outcomes

import ./combining { combine, combined, winners, wins }
import ./conditions

pub type Effect = combining.Effect
pub type Doubt = combining.Doubt
pub type Verdict = combining.Verdict
pub type Method = combining.Method
pub type Condition<Fact: Key + Copy> = conditions.Condition<Fact>

pub type Policy<Fact: Key + Copy + Owned, Duty: Copy + Owned> =
  | rule(Rule<Fact, Duty>)
  | group(Group<Fact, Duty>)

// Gives its effect if `when` holds, and is not applicable if it doesn't. If that can't be told, the
// rule is undetermined, and remembers its effect.
pub data Rule<Fact: Key + Copy + Owned, Duty: Copy + Owned> {
  name: Text,
  effect: Effect,
  when: Condition<Fact>,
  duties: List<Duty> = [],
}

pub data Group<Fact: Key + Copy + Owned, Duty: Copy + Owned> {
  name: Text,
  method: Method,
  members: List<Policy<Fact, Duty>>,
}

pub data Decision<Fact: Key + Copy + Owned, Duty: Copy + Owned> {
  verdict: Verdict,
  // The duties of the rules whose accept or reject carried to the top, in the policy's order.
  duties: List<Duty> = [],
  // The facts that kept any rule from being evaluated, once each, in the policy's order.
  missing: List<Fact> = [],
}

// Decides on one submission. A fact that isn't in `facts` is unavailable, and not false.
pub fn Policy.decide(self, facts: Map<Fact, Bool>) -> Decision<Fact, Duty> {
  claim result.verdict == verdict_of(self, facts)
  claim identical(result.duties, duties_of(self, facts))

  // A fact that was given is never called missing.
  claim every fact in result.missing { not facts.has(fact) }

  var missing = Set<Fact>()
  outcome = judge(self, facts, edit missing)
  var duties = List<Duty>()
  collect_duties(outcome, edit duties)
  Decision { verdict: outcome.verdict, duties, missing: missing.keys() }
}

// Verdicts are worked out from the rules up, but which of them carried is only known from the top
// down. This tree holds the first pass's answers for the second.
type Outcome<Duty: Copy + Owned> { verdict: Verdict, source: Source<Duty> }

type Source<Duty: Copy + Owned> = rule(List<Duty>) | group(Method, List<Outcome<Duty>>)

fn judge<Fact: Key + Copy + Owned, Duty: Copy + Owned>(
  policy: Policy<Fact, Duty>,
  facts: Map<Fact, Bool>,
  edit missing: Set<Fact>,
) -> Outcome<Duty> {
  claim matches(result, policy, facts)
  claim every fact in missing { (old missing).has(fact) or not facts.has(fact) }

  match policy {
    :rule(rule) => match conditions.evaluate(rule.when, facts) {
      :known(true) => Outcome { verdict: rule.effect.verdict(), source: :rule(rule.duties) }
      :known(false) => Outcome { verdict: :not_applicable, source: :rule([]) }
      :unknown(lacking) => {
        missing.extend(lacking)
        Outcome { verdict: :undetermined(rule.effect.doubt()), source: :rule([]) }
      }
    }
    :group(group) => {
      var members = List<Outcome<Duty>>()
      for at, member in group.members {
        invariant members.size == at
          and every done in 0..at { matches(members[done], group.members[done], facts) }

        members.push(judge(member, facts, edit missing))
      }

      proof same_duties(members.size, group.method, members, group.members, facts)
      verdict = combine(group.method, members.map(member => member.verdict))
      Outcome { verdict, source: :group(group.method, members) }
    }
  }
}

fn collect_duties<Duty: Copy + Owned>(outcome: Outcome<Duty>, edit duties: List<Duty>) {
  claim identical(duties, old duties + duties_in(outcome))

  match outcome.source {
    :rule(own) => duties.extend(own)
    :group(method, members) => {
      for at, won in winners(method, members.map(member => member.verdict)) {
        if won { collect_duties(members[at], edit duties) }
      }
    }
  }
}
