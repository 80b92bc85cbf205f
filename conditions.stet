// When a rule applies. Conditions have three answers: true, false, and none for "can't tell".

part definitions/conditions

// A Fact is the caller's own name for a question that's answered by yes or no.
pub type Condition<Fact: Key + Copy> =
  | always
  | fact(Fact)
  | negated(Condition<Fact>)
  | all_of(List<Condition<Fact>>)
  | any_of(List<Condition<Fact>>)

// What came of evaluating a condition. An unknown one lists the facts that it's waiting for, which
// may repeat.
pub type Finding<Fact: Key + Copy> = known(Bool) | unknown(List<Fact>)

pub fn evaluate<Fact: Key + Copy + Owned>(
  condition: Condition<Fact>,
  facts: Map<Fact, Bool>,
) -> Finding<Fact> {
  claim match result {
    :known(holds) => answer(condition, facts) == some(holds)
    :unknown(_) => answer(condition, facts) is none
  }

  // If it can't tell, it names a fact, and names none that it was given.
  claim if result is :unknown(missing) {
    not missing.is_empty() and every fact in missing { not facts.has(fact) }
  }

  claim if result is :unknown(missing) {
    every fact: Fact { missing.has(fact) == awaits(condition, facts, fact) }
  }

  var missing = List<Fact>()
  holds = evaluate_into(condition, facts, edit missing) else return :unknown(missing)
  :known(holds)
}

// Returns the condition's answer, and adds the facts that it's waiting for to `missing`. All of a
// condition's parts share that one list, so that no fact is moved again at each level above it.
fn evaluate_into<Fact: Key + Copy + Owned>(
  condition: Condition<Fact>,
  facts: Map<Fact, Bool>,
  edit missing: List<Fact>,
) -> Bool? {
  claim result == answer(condition, facts)
  claim only_grew(old missing, missing)
  claim added(old missing, missing).is_empty() == (result is not none)
  claim every fact in added(old missing, missing) { not facts.has(fact) }
  claim every fact: Fact {
    added(old missing, missing).has(fact) == awaits(condition, facts, fact)
  }

  match condition {
    :always => true
    :fact(fact) => {
      if facts.get(fact) is some(holds) { return holds }
      missing.push(fact)
      none
    }
    :negated(inner) => not try evaluate_into(inner, facts, edit missing)
    :all_of(parts) => evaluate_parts(parts, facts, edit missing, settled_by: false)
    :any_of(parts) => evaluate_parts(parts, facts, edit missing, settled_by: true)
  }
}

// One part whose answer is `settled_by` decides the whole, whatever the others lack.
fn evaluate_parts<Fact: Key + Copy + Owned>(
  parts: [Condition<Fact>],
  facts: Map<Fact, Bool>,
  edit missing: List<Fact>,
  settled_by: Bool,
) -> Bool? {
  claim result == joined(parts.map(part => answer(part, facts)), settled_by)
  claim only_grew(old missing, missing)
  claim added(old missing, missing).is_empty() == (result is not none)
  claim every fact in added(old missing, missing) { not facts.has(fact) }
  claim if result is none {
    every fact: Fact {
      added(old missing, missing).has(fact) == any part in parts { awaits(part, facts, fact) }
    }
  }

  start = missing.size
  for part in parts {
    if evaluate_into(part, facts, edit missing) == some(settled_by) {
      missing.truncate(start)
      return settled_by
    }
  }

  if missing.size == start { not settled_by } else { none }
}

// Adds every fact that the condition mentions to `found`.
pub fn collect_facts<Fact: Key + Copy + Owned>(condition: Condition<Fact>, edit found: Set<Fact>) {
  claim every fact: Fact {
    found.has(fact) == ((old found).has(fact) or mentions(condition, fact))
  }

  match condition {
    :always => {}
    :fact(fact) => found.add(fact)
    :negated(inner) => collect_facts(inner, edit found)
    :all_of(parts) | :any_of(parts) => for part in parts { collect_facts(part, edit found) }
  }
}
