// Links the tree of outcomes to the policy that it was made from.

part of verdicts

spec fn duties_in<Fact, Duty: Copy + Owned>(outcome: Outcome<Fact, Duty>) -> [Duty] {
  match outcome.kind {
    :rule(rule) => if outcome.verdict is :accept | :reject { rule.duties } else { [] }
    :group(GroupOutcome { method, members, .. }) => duties_in_first(members.size, method, members)
  }
}

spec fn duties_in_first<Fact, Duty: Copy + Owned>(
  count: Int,
  method: Method,
  members: [Outcome<Fact, Duty>],
) -> [Duty] {
  if not (0 < count <= members.size) { return [] }
  last = count - 1
  won = spec_winning(method, members.map(member => member.verdict), last)
  duties_in_first(last, method, members) + if won { duties_in(members[last]) } else { [] }
}

spec fn matches<Fact: Key + Copy + Owned, Duty: Copy + Owned>(
  outcome: Outcome<Fact, Duty>,
  policy: Policy<Fact, Duty>,
  facts: Map<Fact, Bool>,
) -> Bool {
  outcome.verdict == verdict_of(policy, facts)
    and identical(duties_in(outcome), duties_of(policy, facts))
}

proof fn same_duties<Fact: Key + Copy + Owned, Duty: Copy + Owned>(
  count: Int,
  method: Method,
  outcomes: [Outcome<Fact, Duty>],
  members: [Policy<Fact, Duty>],
  facts: Map<Fact, Bool>,
) {
  require outcomes.size == members.size
  require every at in 0..members.size { matches(outcomes[at], members[at], facts) }
  claim identical(
    duties_in_first(count, method, outcomes),
    duties_of_first(count, method, members, facts),
  )

  if count > 0 { same_duties(count - 1, method, outcomes, members, facts) }
}

// Whether a tree of outcomes has the policy's shape, and all that the later passes need of each
// part.
spec fn mirrors<Fact: Key + Copy + Owned, Duty: Copy + Owned>(
  outcome: Outcome<Fact, Duty>,
  policy: Policy<Fact, Duty>,
  facts: Map<Fact, Bool>,
) -> Bool {
  outcome.verdict == verdict_of(policy, facts) and match policy {
    :rule(rule) => outcome.name == rule.name
      and outcome.kind is :rule(RuleOutcome { effect, duties, lacking })
      and effect == rule.effect
      and if conditions.answer(rule.when, facts) == false {
        duties.is_empty()
      } else {
        identical(duties, rule.duties)
      }
      and every fact: Fact {
        lacking.has(fact) == conditions.awaits(rule.when, facts, fact)
      }
    :group(group) => outcome.name == group.name
      and outcome.kind is :group(GroupOutcome { method, fallback, members })
      and method == group.method
      and fallback == group.fallback
      and members.size == group.members.size
      and every at in 0..members.size { mirrors(members[at], group.members[at], facts) }
  }
}

spec fn members_of<Fact: Key + Copy + Owned, Duty: Copy + Owned>(
  policy: Policy<Fact, Duty>,
) -> [Policy<Fact, Duty>] {
  if policy is :group(group) { group.members } else { [] }
}

// Whether a trace has only grown, by the steps for these places.
spec fn adds_steps<Fact: Key + Copy + Owned, Duty: Copy + Owned>(
  before: [Step<Fact>],
  after: [Step<Fact>],
  places: [Place<Fact, Duty>],
  facts: Map<Fact, Bool>,
) -> Bool {
  before.size <= after.size
    and identical(after[..before.size], before)
    and describes_all(after[before.size..], places, facts)
}

proof fn steps_join<Fact: Key + Copy + Owned, Duty: Copy + Owned>(
  start: [Step<Fact>],
  middle: [Step<Fact>],
  end: [Step<Fact>],
  first: [Place<Fact, Duty>],
  second: [Place<Fact, Duty>],
  facts: Map<Fact, Bool>,
) {
  require adds_steps(start, middle, first, facts), adds_steps(middle, end, second, facts)

  claim adds_steps(start, end, first + second, facts)
}
