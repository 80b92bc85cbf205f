// What's still open in a decision. The claims are written in terms of these definitions, which are
// never compiled.

part of verdicts

// The duties that are pending in a part of a policy that has this standing.
internal spec fn pending_of<Fact: Key + Copy + Owned, Duty: Copy + Owned>(
  policy: Policy<Fact, Duty>,
  facts: Map<Fact, Bool>,
  standing: Standing,
) -> [PendingDuty<Duty>] {
  match policy {
    :rule(rule) => if conditions.answer(rule.when, facts) == false
        or standing.carried
        or blocks_effect(standing, rule.effect) {
      []
    } else {
      rule.duties.map(duty => PendingDuty { duty, rule: Frozen.of(rule.name), effect: rule.effect })
    }
    :group(group) =>
      pending_of_first(group.members.size, group.method, group.members, facts, standing)
  }
}

// Those of a group's first `count` members. The standing is the group's own.
internal spec fn pending_of_first<Fact: Key + Copy + Owned, Duty: Copy + Owned>(
  count: Int,
  method: Method,
  members: [Policy<Fact, Duty>],
  facts: Map<Fact, Bool>,
  standing: Standing,
) -> [PendingDuty<Duty>] {
  if not (0 < count <= members.size) { return [] }
  last = count - 1
  inner = spec_member_standing(standing, method, verdicts_of(members, facts), last)
  pending_of_first(last, method, members, facts, standing) + pending_of(members[last], facts, inner)
}

// Whether a part of a policy that matters has a rule that matters, and is waiting for this fact.
internal spec fn needs<Fact: Key + Copy + Owned, Duty: Copy + Owned>(
  policy: Policy<Fact, Duty>,
  facts: Map<Fact, Bool>,
  standing: Standing,
  fact: Fact,
) -> Bool {
  match policy {
    :rule(rule) => conditions.awaits(rule.when, facts, fact)
    :group(group) => {
      verdicts = verdicts_of(group.members, facts)
      any at in 0..group.members.size {
        member_matters(group.method, group.fallback, group.members, facts, standing, at)
          and needs(
            group.members[at],
            facts,
            spec_member_standing(standing, group.method, verdicts, at),
            fact,
          )
      }
    }
  }
}

// Whether a member matters, if its group does. The standing is the group's own.
internal spec fn member_matters<Fact: Key + Copy + Owned, Duty: Copy + Owned>(
  method: Method,
  fallback: Effect?,
  members: [Policy<Fact, Duty>],
  facts: Map<Fact, Bool>,
  standing: Standing,
  at: Int,
) -> Bool {
  verdicts = verdicts_of(members, facts)
  0 <= at < members.size
    and (spec_swaying(method, fallback, verdicts, at)
      or pending_of(members[at], facts, spec_member_standing(standing, method, verdicts, at)).size
        > 0)
}

// The standing of a whole policy.
internal spec fn top_standing<Fact: Key + Copy + Owned, Duty: Copy + Owned>(
  policy: Policy<Fact, Duty>,
  facts: Map<Fact, Bool>,
) -> Standing {
  Standing { carried: verdict_of(policy, facts) is :accept | :reject }
}

internal spec fn spec_member_standing(
  group: Standing,
  method: Method,
  members: [Verdict],
  at: Int,
) -> Standing {
  Standing {
    carried: group.carried and spec_winning(method, members, at),
    accepts_blocked: group.accepts_blocked or spec_blocked(method, members, at, :accept),
    rejects_blocked: group.rejects_blocked or spec_blocked(method, members, at, :reject),
  }
}

internal spec fn blocks_effect(standing: Standing, effect: Effect) -> Bool {
  if effect is :accept { standing.accepts_blocked } else { standing.rejects_blocked }
}
