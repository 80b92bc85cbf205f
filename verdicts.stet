// Folds nested policies into one verdict: accept, reject, not applicable or undetermined.
//
// Fact is your own type for the yes-or-no questions that rules ask about a submission.

pub module

import ./combining { combine }
import ./conditions

pub type Effect = combining.Effect
pub type Doubt = combining.Doubt
pub type Verdict = combining.Verdict
pub type Method = combining.Method
pub type Condition<Fact: Key + Copy> = conditions.Condition<Fact>

pub type Policy<Fact: Key + Copy + Owned> = rule(Rule<Fact>) | group(Group<Fact>)

// Gives its effect if `when` holds, and is not applicable if it doesn't. If that can't be told, the
// rule is undetermined, and remembers its effect.
pub data Rule<Fact: Key + Copy> { name: Text, effect: Effect, when: Condition<Fact> }

pub data Group<Fact: Key + Copy + Owned> { name: Text, method: Method, members: List<Policy<Fact>> }

pub data Decision<Fact: Key + Copy> {
  verdict: Verdict,
  // The facts that kept any rule from being evaluated, once each, in the policy's order.
  missing: List<Fact>,
}

// Decides on one submission. A fact that isn't in `facts` is unavailable, and not false.
pub fn Policy.decide(self, facts: Map<Fact, Bool>) -> Decision<Fact> {
  claim result.verdict == verdict_of(self, facts)

  // A fact that was given is never called missing.
  claim every fact in result.missing { not facts.has(fact) }

  var missing = Set<Fact>()
  verdict = judge(self, facts, edit missing)
  Decision { verdict, missing: missing.keys() }
}

fn judge<Fact: Key + Copy + Owned>(
  policy: Policy<Fact>,
  facts: Map<Fact, Bool>,
  edit missing: Set<Fact>,
) -> Verdict {
  claim result == verdict_of(policy, facts)
  claim every fact in missing { (old missing).has(fact) or not facts.has(fact) }

  match policy {
    :rule(rule) => match conditions.evaluate(rule.when, facts) {
      :known(true) => rule.effect.verdict()
      :known(false) => :not_applicable
      :unknown(lacking) => {
        missing.extend(lacking)
        :undetermined(rule.effect.doubt())
      }
    }
    :group(group) => {
      var verdicts = List<Verdict>()
      for member in group.members { verdicts.push(judge(member, facts, edit missing)) }
      combine(group.method, verdicts)
    }
  }
}

// What a policy's verdict is, for claims to use.
pub spec fn verdict_of<Fact: Key + Copy + Owned>(
  policy: Policy<Fact>,
  facts: Map<Fact, Bool>,
) -> Verdict {
  match policy {
    :rule(rule) => match (conditions.answer(rule.when, facts), rule.effect) {
      (some(true), :accept) => :accept
      (some(true), :reject) => :reject
      (some(false), _) => :not_applicable
      (none, :accept) => :undetermined(:might_accept)
      (none, :reject) => :undetermined(:might_reject)
    }
    :group(group) => combine(group.method, group.members.map(member => verdict_of(member, facts)))
  }
}
