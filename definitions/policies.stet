// What a policy means. The claims are written in terms of these definitions, which are never
// compiled.

part of verdicts

// What a policy's verdict is.
pub spec fn verdict_of<Fact: Key + Copy + Owned, Duty: Copy + Owned>(
  policy: Policy<Fact, Duty>,
  facts: Map<Fact, Bool>,
) -> Verdict {
  match policy {
    :rule(rule) => match (conditions.answer(rule.when, facts), rule.effect) {
      (some(true), :accept) => :accept
      (some(true), :reject) => :reject
      (some(false), _) => :not_applicable
      (none, :accept) => :undetermined(:might_accept)
      (none, :reject) => :undetermined(:might_reject)
    }
    :group(group) =>
      spec_verdict_with_fallback(group.method, group.fallback, verdicts_of(group.members, facts))
  }
}

// The verdicts of a group's members.
internal spec fn verdicts_of<Fact: Key + Copy + Owned, Duty: Copy + Owned>(
  members: [Policy<Fact, Duty>],
  facts: Map<Fact, Bool>,
) -> [Verdict] {
  members.map(member => verdict_of(member, facts))
}

// The duties that go with a policy's verdict.
pub spec fn duties_of<Fact: Key + Copy + Owned, Duty: Copy + Owned>(
  policy: Policy<Fact, Duty>,
  facts: Map<Fact, Bool>,
) -> [Duty] {
  match policy {
    :rule(rule) => if conditions.answer(rule.when, facts) == true { rule.duties } else { [] }
    :group(group) => duties_of_first(group.members.size, group.method, group.members, facts)
  }
}

// The duties that a group takes from its first `count` members.
pub spec fn duties_of_first<Fact: Key + Copy + Owned, Duty: Copy + Owned>(
  count: Int,
  method: Method,
  members: [Policy<Fact, Duty>],
  facts: Map<Fact, Bool>,
) -> [Duty] {
  if not (0 < count <= members.size) { return [] }
  last = count - 1
  won = spec_winning(method, verdicts_of(members, facts), last)
  duties_of_first(last, method, members, facts)
    + if won { duties_of(members[last], facts) } else { [] }
}

// Whether some rule of a policy is waiting for a fact.
pub spec fn lacks<Fact: Key + Copy + Owned, Duty: Copy + Owned>(
  policy: Policy<Fact, Duty>,
  facts: Map<Fact, Bool>,
  fact: Fact,
) -> Bool {
  match policy {
    :rule(rule) => conditions.awaits(rule.when, facts, fact)
    :group(group) => any member in group.members { lacks(member, facts, fact) }
  }
}

// Whether some rule of a policy has this fact in its condition.
pub spec fn mentions<Fact: Key + Copy + Owned, Duty: Copy + Owned>(
  policy: Policy<Fact, Duty>,
  fact: Fact,
) -> Bool {
  match policy {
    :rule(rule) => conditions.mentions(rule.when, fact)
    :group(group) => any member in group.members { mentions(member, fact) }
  }
}
