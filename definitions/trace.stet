// What a trace has to say about a policy. The claims are written in terms of these definitions,
// which are never compiled.

part of verdicts

// A rule or a group, and where it stands in the whole policy.
pub spec data Place<Fact: Key + Copy + Owned, Duty: Copy + Owned> {
  policy: Policy<Fact, Duty>,
  depth: Int,
  // Whether its accept or reject carried all the way to the top.
  carried: Bool,
}

// Every rule and group of a whole policy, in the policy's order.
pub spec fn outline<Fact: Key + Copy + Owned, Duty: Copy + Owned>(
  policy: Policy<Fact, Duty>,
  facts: Map<Fact, Bool>,
) -> [Place<Fact, Duty>] {
  places_of(policy, facts, 0, verdict_of(policy, facts) is :accept | :reject)
}

// The same, for a part of a policy that stands at this depth.
pub spec fn places_of<Fact: Key + Copy + Owned, Duty: Copy + Owned>(
  policy: Policy<Fact, Duty>,
  facts: Map<Fact, Bool>,
  depth: Int,
  carried: Bool,
) -> [Place<Fact, Duty>] {
  [Place { policy, depth, carried }] + match policy {
    :rule(_) => []
    :group(group) =>
      places_of_first(group.members.size, group.method, group.members, facts, depth, carried)
  }
}

// Those of a group's first `count` members. The depth and `carried` are the group's own.
pub spec fn places_of_first<Fact: Key + Copy + Owned, Duty: Copy + Owned>(
  count: Int,
  method: Method,
  members: [Policy<Fact, Duty>],
  facts: Map<Fact, Bool>,
  depth: Int,
  carried: Bool,
) -> [Place<Fact, Duty>] {
  if not (0 < count <= members.size) { return [] }
  last = count - 1
  won = spec_winning(method, verdicts_of(members, facts), last)
  places_of_first(last, method, members, facts, depth, carried)
    + places_of(members[last], facts, depth + 1, carried and won)
}

// Whether there's one step for each place, which tells the truth about it.
pub spec fn describes_all<Fact: Key + Copy + Owned, Duty: Copy + Owned>(
  trace: [Step<Fact>],
  places: [Place<Fact, Duty>],
  facts: Map<Fact, Bool>,
) -> Bool {
  trace.size == places.size
    and every at in 0..places.size { describes(trace[at], places[at], facts) }
}

pub spec fn describes<Fact: Key + Copy + Owned, Duty: Copy + Owned>(
  step: Step<Fact>,
  place: Place<Fact, Duty>,
  facts: Map<Fact, Bool>,
) -> Bool {
  step.depth == place.depth
    and step.carried == place.carried
    and step.verdict == verdict_of(place.policy, facts)
    and match place.policy {
      :rule(rule) => step.name == rule.name
        and not step.fell_back
        and step.kind is :rule(missing)
        and missing.all_distinct(fact => fact)
        and every fact: Fact {
          missing.has(fact) == conditions.awaits(rule.when, facts, fact)
        }
      :group(group) => step.name == group.name
        and step.fell_back
          == spec_falls_back(group.method, group.fallback, verdicts_of(group.members, facts))
        and if spec_is_conflict(group.method, verdicts_of(group.members, facts)) {
          step.kind is :conflict
        } else {
          step.kind is :group(method) and method == group.method
        }
    }
}
