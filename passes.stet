// The passes over a policy that are behind the calls in verdicts.stet. `decide` makes two: `judge`
// works out the verdicts from the rules up, and `collect_findings` goes back down to find what
// follows from them.

part of verdicts

fn collect_facts<Fact: Key + Copy + Owned, Duty: Copy + Owned>(
  policy: Policy<Fact, Duty>,
  edit found: Set<Fact>,
) {
  claim every fact: Fact {
    found.has(fact) == ((old found).has(fact) or mentions(policy, fact))
  }

  match policy {
    :rule(rule) => conditions.collect_facts(rule.when, edit found)
    :group(group) => for member in group.members { collect_facts(member, edit found) }
  }
}

// What a rule or a group said. Whether that carried is only known from the top down, so this tree
// holds the first pass's answers for the second.
type Outcome<Fact, Duty> { name: Text, verdict: Verdict, kind: OutcomeKind<Fact, Duty> }
type OutcomeKind<Fact, Duty> = rule(RuleOutcome<Fact, Duty>) | group(GroupOutcome<Fact, Duty>)

type RuleOutcome<Fact, Duty> {
  effect: Effect,
  // Its duties, if it applied or might have.
  duties: List<Duty> = [],
  // The facts that kept it from being evaluated, which may repeat.
  lacking: List<Fact> = [],
}

type GroupOutcome<Fact, Duty> {
  method: Method,
  fallback: Effect?,
  members: List<Outcome<Fact, Duty>>,
}

fn judge<Fact: Key + Copy + Owned, Duty: Copy + Owned>(
  policy: Policy<Fact, Duty>,
  facts: Map<Fact, Bool>,
  edit missing: Set<Fact>,
) -> Outcome<Fact, Duty> {
  claim mirrors(result, policy, facts)
  claim every fact: Fact {
    missing.has(fact) == ((old missing).has(fact) or lacks(policy, facts, fact))
  }

  claim every fact in missing { (old missing).has(fact) or not facts.has(fact) }

  match policy {
    :rule(rule) => {
      Rule { name, effect, duties, .. } = rule
      match conditions.evaluate(rule.when, facts) {
        :known(true) => Outcome {
          name,
          verdict: effect.verdict(),
          kind: :rule(RuleOutcome { effect, duties }),
        }
        :known(false) => Outcome {
          name,
          verdict: :not_applicable,
          kind: :rule(RuleOutcome { effect }),
        }
        :unknown(lacking) => {
          missing.extend(lacking)
          Outcome {
            name,
            verdict: :undetermined(effect.doubt()),
            kind: :rule(RuleOutcome { effect, duties, lacking }),
          }
        }
      }
    }
    :group(group) => {
      var members = List<Outcome<Fact, Duty>>()
      for at, member in group.members {
        // Each member so far has its own outcome, in its own place.
        invariant members.size == at
          and every done in 0..at { mirrors(members[done], group.members[done], facts) }

        members.push(judge(member, facts, edit missing))
      }

      verdict =
        verdict_with_fallback(group.method, group.fallback, members.map(member => member.verdict))
      Outcome {
        name: group.name,
        verdict,
        kind: :group(GroupOutcome { method: group.method, fallback: group.fallback, members }),
      }
    }
  }
}

// What the groups above a rule or a group have made of it.
internal data Standing {
  // Whether its accept or reject carried all the way to the top.
  carried: Bool,
  // Whether one of them blocks the rules in it that accept, or those that reject.
  accepts_blocked: Bool = false,
  rejects_blocked: Bool = false,
}

// The lists that go into a decision, as far as they've been collected.
type Findings<Fact, Duty: Copy + Owned> {
  trace: List<Step<Fact>> = [],
  duties: List<Duty> = [],
  pending: List<PendingDuty<Duty>> = [],
  // These may repeat.
  needed: List<Fact> = [],
}

// Adds an outcome's steps, its owed and pending duties, and the facts that are needed if it
// matters. `policy` and `facts` are what the outcome was made from. Only the proof reads them.
//
// Being `inline` gives each of its helpers two callers. A helper with just one would be merged into
// the recursion, and each level of nesting would then take twice as much of the stack.
inline fn collect_findings<Fact: Key + Copy + Owned, Duty: Copy + Owned>(
  outcome: Outcome<Fact, Duty>,
  depth: Size,
  standing: Standing,
  edit found: Findings<Fact, Duty>,
  policy: ProofOnly<Policy<Fact, Duty>>,
  facts: ProofOnly<Map<Fact, Bool>>,
) {
  // Each group above this step is already in the trace, so the depth can't overflow.
  require depth <= found.trace.size
  proved require mirrors(outcome, policy, facts)
  proved require not standing.carried or outcome.verdict is :accept | :reject

  claim found.trace.size > (old found).trace.size
  claim adds_findings(old found, found, policy, facts, depth, standing)

  match outcome.kind {
    :rule(rule) => found.add_rule(outcome, rule, depth, standing)
    :group(group) => {
      verdicts = group.members.map(member => member.verdict)
      prove verdicts == verdicts_of(members_of(policy), facts)
      found.add_group(outcome, group, verdicts, depth, standing)

      standings = member_standings(standing, group.method, verdicts)
      can_sway = swaying(group.method, group.fallback, verdicts)
      collect_members(
        group,
        depth,
        standings,
        can_sway,
        edit found,
        proof_only(standing),
        proof_only(members_of(policy)),
        facts,
      )
    }
  }
}

// Does the same for each of a group's members. `depth` and `standing` are the group's own, and
// `parts` are the policies that its members were made from.
fn collect_members<Fact: Key + Copy + Owned, Duty: Copy + Owned>(
  group: GroupOutcome<Fact, Duty>,
  depth: Size,
  standings: [Standing],
  can_sway: [Bool],
  edit found: Findings<Fact, Duty>,
  standing: ProofOnly<Standing>,
  parts: ProofOnly<List<Policy<Fact, Duty>>>,
  facts: ProofOnly<Map<Fact, Bool>>,
) {
  require depth < found.trace.size
  require standings.size == group.members.size, can_sway.size == group.members.size

  spec method = group.method
  spec verdicts = verdicts_of(parts, facts)
  proved require parts.size == group.members.size and every at in 0..parts.size {
    mirrors(group.members[at], parts[at], facts)
      and standings[at] == spec_member_standing(standing, method, verdicts, at)
      and can_sway[at] == spec_swaying(method, group.fallback, verdicts, at)
  }

  claim adds_findings_of_first(parts.size, old found, found, group, parts, facts, depth, standing)

  for at, member in group.members {
    // Whether a member matters is only known once it has been searched for pending duties.
    (pending_before, needed_before) = (found.pending.size, found.needed.size)
    collect_findings(member, depth + 1, standings[at], edit found, proof_only(parts[at]), facts)
    matters = can_sway[at] or found.pending.size > pending_before
    if not matters { found.needed.truncate(needed_before) }
  }
}

// Adds the rule's step, the facts that it lacked, and its duties if they're owed or pending.
fn Findings.add_rule<Fact: Key + Copy + Owned, Duty: Copy + Owned>(
  edit self,
  outcome: Outcome<Fact, Duty>,
  rule: RuleOutcome<Fact, Duty>,
  depth: Size,
  standing: Standing,
) {
  Outcome { name, verdict, .. } = outcome
  RuleOutcome { effect, duties, lacking } = rule
  @trace.push(Step {
    name,
    depth,
    verdict,
    carried: standing.carried,
    kind: :rule(Set.of(lacking).keys()),
  })

  @needed.extend(lacking)

  is_blocked = if effect is :accept { standing.accepts_blocked } else { standing.rejects_blocked }
  if standing.carried {
    @duties.extend(duties)
  } else if not is_blocked and not duties.is_empty() {
    shared_name = Frozen<Text>.of(name)
    @pending.append(duties.map(duty => PendingDuty { duty, rule: shared_name, effect }))
  }
}

// Adds the group's own step. `members` are its members' verdicts.
fn Findings.add_group<Fact: Key + Copy + Owned, Duty: Copy + Owned>(
  edit self,
  outcome: Outcome<Fact, Duty>,
  group: GroupOutcome<Fact, Duty>,
  members: [Verdict],
  depth: Size,
  standing: Standing,
) {
  @trace.push(Step {
    name: outcome.name,
    depth,
    verdict: outcome.verdict,
    carried: standing.carried,
    kind: if is_conflict(group.method, members) { :conflict } else { :group(group.method) },
    fell_back: falls_back(group.method, group.fallback, members),
  })
}

fn member_standings(group: Standing, method: Method, members: [Verdict]) -> List<Standing> {
  claim result.size == members.size
  claim every at in 0..members.size {
    result[at] == spec_member_standing(group, method, members, at)
  }

  won = winning(method, members)
  accepts_blocked = blocked(method, members, :accept)
  rejects_blocked = blocked(method, members, :reject)
  List.filled_by(members.size, at => Standing {
    carried: group.carried and won[at],
    accepts_blocked: group.accepts_blocked or accepts_blocked[at],
    rejects_blocked: group.rejects_blocked or rejects_blocked[at],
  })
}
