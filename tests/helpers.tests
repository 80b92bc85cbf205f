// Helpers for tests in which facts and duties are texts.

import verdicts { Condition, Decision, Effect, Group, Method, Policy, Rule }

pub type Sample = Policy<Text, Text>

pub fn rule(
  name: Str,
  effect: Effect,
  take when: Condition<Text>,
  take duties: List<Text> = [],
) -> Sample {
  :rule(Rule { name, effect, when, duties })
}

pub fn accept_if(fact: Str, take duties: List<Text> = []) -> Sample {
  rule("accept if {fact}", :accept, :fact(fact), duties)
}

pub fn reject_if(fact: Str, take duties: List<Text> = []) -> Sample {
  rule("reject if {fact}", :reject, :fact(fact), duties)
}

pub fn group(name: Str, method: Method, fallback: Effect?, take members: List<Sample>) -> Sample {
  :group(Group { name, method, members, fallback })
}

pub fn given(true_facts: Str, false_facts: Str = "") -> Map<Text, Bool> {
  var facts = Map<Text, Bool>()
  for fact in true_facts.words() { facts[fact] = true }
  for fact in false_facts.words() { facts[fact] = false }
  facts
}

// Decides with "yes" true and "no" false. Any other fact, such as "gap", is missing.
pub fn decided(policy: Sample) -> Decision<Text, Text> { policy.decide(given("yes", "no")) }

pub fn pending(decision: Decision<Text, Text>) -> List<Text> {
  decision.pending.map(entry => "{entry.duty}, {entry.rule}, {entry.effect}")
}

// Returns the facts that were asked about, and what was gathered.
pub fn gathered(
  policy: Sample,
  facts: Map<Text, Bool>,
  answers: Map<Text, Bool>,
) -> (Text, Map<Text, Bool>) {
  var asked = List<Text>()
  found = policy.gather_needed_facts(facts, fact => {
    asked.push(fact)
    answers.get(fact)
  })

  (asked.join(" "), found)
}
