// Links the tree of outcomes to the policy that it was made from.

part of verdicts

// Whether a tree of outcomes has the policy's shape, and all that the second pass needs of each
// part.
spec fn mirrors<Fact: Key + Copy + Owned, Duty: Copy + Owned>(
  outcome: Outcome<Fact, Duty>,
  policy: Policy<Fact, Duty>,
  facts: Map<Fact, Bool>,
) -> Bool {
  outcome.verdict == verdict_of(policy, facts) and match policy {
    :rule(rule) => outcome.name == rule.name
      and outcome.kind is :rule(RuleOutcome { effect, duties, lacking })
      and effect == rule.effect
      and if conditions.answer(rule.when, facts) == false {
        duties.is_empty()
      } else {
        identical(duties, rule.duties)
      }
      and every fact: Fact {
        lacking.has(fact) == conditions.awaits(rule.when, facts, fact)
      }
    :group(group) => outcome.name == group.name
      and outcome.kind is :group(GroupOutcome { method, fallback, members })
      and method == group.method
      and fallback == group.fallback
      and members.size == group.members.size
      and every at in 0..members.size { mirrors(members[at], group.members[at], facts) }
  }
}

spec fn members_of<Fact: Key + Copy + Owned, Duty: Copy + Owned>(
  policy: Policy<Fact, Duty>,
) -> [Policy<Fact, Duty>] {
  if policy is :group(group) { group.members } else { [] }
}

// Whether the findings have only grown, by just those of a part of a policy.
spec fn adds_findings<Fact: Key + Copy + Owned, Duty: Copy + Owned>(
  before: Findings<Fact, Duty>,
  after: Findings<Fact, Duty>,
  policy: Policy<Fact, Duty>,
  facts: Map<Fact, Bool>,
  depth: Int,
  standing: Standing,
) -> Bool {
  duties = if standing.carried { duties_of(policy, facts) } else { [] }
  adds_steps(before.trace, after.trace, places_of(policy, facts, depth, standing.carried), facts)
    and identical(after.duties, before.duties + duties)
    and identical(after.pending, before.pending + pending_of(policy, facts, standing))
    and conditions.only_grew(before.needed, after.needed)
    and every fact: Fact {
      after.needed.has(fact) == (before.needed.has(fact) or needs(policy, facts, standing, fact))
    }
}

// The same, for a group's first `count` members. The depth and the standing are the group's own.
spec fn adds_findings_of_first<Fact: Key + Copy + Owned, Duty: Copy + Owned>(
  count: Int,
  before: Findings<Fact, Duty>,
  after: Findings<Fact, Duty>,
  group: GroupOutcome<Fact, Duty>,
  members: [Policy<Fact, Duty>],
  facts: Map<Fact, Bool>,
  depth: Int,
  standing: Standing,
) -> Bool {
  method = group.method
  verdicts = verdicts_of(members, facts)
  places = places_of_first(count, method, members, facts, depth, standing.carried)
  duties = if standing.carried { duties_of_first(count, method, members, facts) } else { [] }
  adds_steps(before.trace, after.trace, places, facts)
    and identical(after.duties, before.duties + duties)
    and identical(
      after.pending,
      before.pending + pending_of_first(count, method, members, facts, standing),
    )
    and conditions.only_grew(before.needed, after.needed)
    and every fact: Fact {
      after.needed.has(fact)
        == (before.needed.has(fact) or any at in 0..count {
          member_matters(method, group.fallback, members, facts, standing, at)
            and needs(
              members[at],
              facts,
              spec_member_standing(standing, method, verdicts, at),
              fact,
            )
        })
    }
}

// Whether a trace has only grown, by the steps for these places.
spec fn adds_steps<Fact: Key + Copy + Owned, Duty: Copy + Owned>(
  before: [Step<Fact>],
  after: [Step<Fact>],
  places: [Place<Fact, Duty>],
  facts: Map<Fact, Bool>,
) -> Bool {
  before.size <= after.size
    and identical(after[..before.size], before)
    and describes_all(after[before.size..], places, facts)
}

// The second pass takes no duties from a policy that neither accepts nor rejects, and it has none.
proof fn no_duties_unless_decisive<Fact: Key + Copy + Owned, Duty: Copy + Owned>(
  policy: Policy<Fact, Duty>,
  facts: Map<Fact, Bool>,
) {
  claim verdict_of(policy, facts) is :accept | :reject or duties_of(policy, facts).is_empty()

  if policy is :group(group) {
    no_duties_without_a_winner(group.members.size, group.method, group.members, facts)
  }
}

proof fn no_duties_without_a_winner<Fact: Key + Copy + Owned, Duty: Copy + Owned>(
  count: Int,
  method: Method,
  members: [Policy<Fact, Duty>],
  facts: Map<Fact, Bool>,
) {
  claim duties_of_first(count, method, members, facts).is_empty()
    or any at in 0..members.size { spec_winning(method, verdicts_of(members, facts), at) }

  if count > 0 {
    no_duties_without_a_winner(count - 1, method, members, facts)
  }
}
