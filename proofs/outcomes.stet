// Links the tree of outcomes to the policy that it was made from.

part of verdicts

spec fn duties_in<Fact, Duty: Copy + Owned>(outcome: Outcome<Fact, Duty>) -> [Duty] {
  match outcome.source {
    :rule(own, _) => own
    :group(method, members) => duties_in_first(members.size, method, members)
  }
}

spec fn duties_in_first<Fact, Duty: Copy + Owned>(
  count: Int,
  method: Method,
  members: [Outcome<Fact, Duty>],
) -> [Duty] {
  if not (0 < count <= members.size) { return [] }
  last = count - 1
  won = wins(method, members.map(member => member.verdict), last)
  duties_in_first(last, method, members) + if won { duties_in(members[last]) } else { [] }
}

spec fn matches<Fact: Key + Copy + Owned, Duty: Copy + Owned>(
  outcome: Outcome<Fact, Duty>,
  policy: Policy<Fact, Duty>,
  facts: Map<Fact, Bool>,
) -> Bool {
  outcome.verdict == verdict_of(policy, facts)
    and identical(duties_in(outcome), duties_of(policy, facts))
}

proof fn same_duties<Fact: Key + Copy + Owned, Duty: Copy + Owned>(
  count: Int,
  method: Method,
  outcomes: [Outcome<Fact, Duty>],
  members: [Policy<Fact, Duty>],
  facts: Map<Fact, Bool>,
) {
  require outcomes.size == members.size
  require every at in 0..members.size { matches(outcomes[at], members[at], facts) }
  claim identical(
    duties_in_first(count, method, outcomes),
    duties_of_first(count, method, members, facts),
  )

  if count > 0 { same_duties(count - 1, method, outcomes, members, facts) }
}
