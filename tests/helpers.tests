// Helpers for tests in which a fact is a letter, and a duty is a word.

import verdicts { Condition, Decision, Effect, Group, Method, Policy, Rule }

pub type Sample = Policy<Text, Text>

pub fn rule(
  name: Str,
  effect: Effect,
  take when: Condition<Text>,
  take duties: List<Text> = [],
) -> Sample {
  :rule(Rule { name, effect, when, duties })
}

pub fn group(name: Str, method: Method, fallback: Effect?, take members: List<Sample>) -> Sample {
  :group(Group { name, method, members, fallback })
}

pub fn given(true_facts: Str, false_facts: Str = "") -> Map<Text, Bool> {
  var facts = Map<Text, Bool>()
  for fact in true_facts.words() { facts[fact] = true }
  for fact in false_facts.words() { facts[fact] = false }
  facts
}

pub fn pending(decision: Decision<Text, Text>) -> List<Text> {
  decision.pending.map(entry => "{entry.duty}, {entry.rule}, {entry.effect}")
}

// Returns the facts that were asked about, and what was gathered.
pub fn gathered(
  policy: Sample,
  facts: Map<Text, Bool>,
  answers: Map<Text, Bool>,
) -> (Text, Map<Text, Bool>) {
  var asked = List<Text>()
  found = policy.gather_needed_facts(facts, fact => {
    asked.push(fact)
    answers.get(fact)
  })

  (asked.join(" "), found)
}
