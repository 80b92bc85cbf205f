// When a rule applies. Conditions have three answers: true, false, and none for "can't tell".

// A Fact is the caller's own name for a question that's answered by yes or no.
pub type Condition<Fact: Key + Copy> =
  | always
  | fact(Fact)
  | negated(Condition<Fact>)
  | all_of(List<Condition<Fact>>)
  | any_of(List<Condition<Fact>>)

// What came of evaluating a condition. An unknown one lists the facts that it's waiting for, which
// may repeat.
pub type Finding<Fact: Key + Copy> = known(Bool) | unknown(List<Fact>)

pub fn evaluate<Fact: Key + Copy>(
  condition: Condition<Fact>,
  facts: Map<Fact, Bool>,
) -> Finding<Fact> {
  claim match result {
    :known(holds) => answer(condition, facts) == some(holds)
    :unknown(_) => answer(condition, facts) is none
  }

  // If it can't tell, it names a fact, and names none that it was given.
  claim if result is :unknown(missing) {
    not missing.is_empty() and every fact in missing { not facts.has(fact) }
  }

  claim if result is :unknown(missing) {
    every fact: Fact { missing.has(fact) == awaits(condition, facts, fact) }
  }

  match condition {
    :always => :known(true)
    :fact(fact) => if facts.get(fact) is some(holds) { :known(holds) } else { :unknown([fact]) }
    :negated(inner) => match evaluate(inner, facts) {
      :known(holds) => :known(not holds)
      :unknown(missing) => :unknown(missing)
    }
    :all_of(parts) => evaluate_parts(parts, facts, settled_by: false)
    :any_of(parts) => evaluate_parts(parts, facts, settled_by: true)
  }
}

// One part whose answer is `settled_by` decides the whole, whatever the others lack.
fn evaluate_parts<Fact: Key + Copy>(
  parts: [Condition<Fact>],
  facts: Map<Fact, Bool>,
  settled_by: Bool,
) -> Finding<Fact> {
  claim match result {
    :known(holds) => joined(parts.map(part => answer(part, facts)), settled_by) == some(holds)
    :unknown(_) => joined(parts.map(part => answer(part, facts)), settled_by) is none
  }

  claim if result is :unknown(missing) {
    not missing.is_empty() and every fact in missing { not facts.has(fact) }
  }

  claim if result is :unknown(missing) {
    every fact: Fact {
      missing.has(fact) == any part in parts { awaits(part, facts, fact) }
    }
  }

  var missing = List<Fact>()
  for part in parts {
    match evaluate(part, facts) {
      :known(holds) => if holds == settled_by { return :known(settled_by) }
      :unknown(lacking) => missing.append(lacking)
    }
  }

  if missing.is_empty() { :known(not settled_by) } else { :unknown(missing) }
}

// Adds every fact that the condition mentions to `found`.
pub fn collect_facts<Fact: Key + Copy + Owned>(condition: Condition<Fact>, edit found: Set<Fact>) {
  claim every fact: Fact {
    found.has(fact) == ((old found).has(fact) or mentions(condition, fact))
  }

  match condition {
    :always => {}
    :fact(fact) => found.add(fact)
    :negated(inner) => collect_facts(inner, edit found)
    :all_of(parts) | :any_of(parts) => for part in parts { collect_facts(part, edit found) }
  }
}

// What a condition means, for claims to use.
pub spec fn answer<Fact: Key + Copy>(condition: Condition<Fact>, facts: Map<Fact, Bool>) -> Bool? {
  match condition {
    :always => true
    :fact(fact) => facts.get(fact)
    :negated(inner) => if answer(inner, facts) is some(holds) { not holds } else { none }
    :all_of(parts) => joined(parts.map(part => answer(part, facts)), false)
    :any_of(parts) => joined(parts.map(part => answer(part, facts)), true)
  }
}

pub spec fn joined(answers: [Bool?], settled_by: Bool) -> Bool? {
  if answers.has(some(settled_by)) {
    settled_by
  } else if answers.has(none) {
    none
  } else {
    not settled_by
  }
}

// Whether a condition is waiting for a fact: the fact is absent, and no part around it is settled.
pub spec fn awaits<Fact: Key + Copy>(
  condition: Condition<Fact>,
  facts: Map<Fact, Bool>,
  fact: Fact,
) -> Bool {
  answer(condition, facts) is none and match condition {
    :always => false
    :fact(own) => own == fact
    :negated(inner) => awaits(inner, facts, fact)
    :all_of(parts) | :any_of(parts) => any part in parts { awaits(part, facts, fact) }
  }
}

// Whether a fact appears anywhere in a condition.
pub spec fn mentions<Fact: Key + Copy>(condition: Condition<Fact>, fact: Fact) -> Bool {
  match condition {
    :always => false
    :fact(own) => own == fact
    :negated(inner) => mentions(inner, fact)
    :all_of(parts) | :any_of(parts) => any part in parts { mentions(part, fact) }
  }
}
