// What a condition means. The claims are written in terms of these definitions, which are never
// compiled.

part of conditions

// Whether a condition holds, or none if that can't be told.
pub spec fn answer<Fact: Key + Copy>(condition: Condition<Fact>, facts: Map<Fact, Bool>) -> Bool? {
  match condition {
    :always => true
    :fact(fact) => facts.get(fact)
    :negated(inner) => if answer(inner, facts) is some(holds) { not holds } else { none }
    :all_of(parts) => joined(parts.map(part => answer(part, facts)), false)
    :any_of(parts) => joined(parts.map(part => answer(part, facts)), true)
  }
}

pub spec fn joined(answers: [Bool?], settled_by: Bool) -> Bool? {
  if answers.has(some(settled_by)) {
    settled_by
  } else if answers.has(none) {
    none
  } else {
    not settled_by
  }
}

// Whether a condition is waiting for a fact: the fact is absent, and no part around it is settled.
pub spec fn awaits<Fact: Key + Copy>(
  condition: Condition<Fact>,
  facts: Map<Fact, Bool>,
  fact: Fact,
) -> Bool {
  answer(condition, facts) is none and match condition {
    :always => false
    :fact(own) => own == fact
    :negated(inner) => awaits(inner, facts, fact)
    :all_of(parts) | :any_of(parts) => any part in parts { awaits(part, facts, fact) }
  }
}

// Whether a fact appears anywhere in a condition.
pub spec fn mentions<Fact: Key + Copy>(condition: Condition<Fact>, fact: Fact) -> Bool {
  match condition {
    :always => false
    :fact(own) => own == fact
    :negated(inner) => mentions(inner, fact)
    :all_of(parts) | :any_of(parts) => any part in parts { mentions(part, fact) }
  }
}

pub spec fn only_grew<Fact: Key + Copy>(before: [Fact], after: [Fact]) -> Bool {
  before.size <= after.size and identical(after[..before.size], before)
}

spec fn added<Fact: Key + Copy>(before: [Fact], after: [Fact]) -> [Fact] {
  after[min(before.size, after.size)..]
}
