// The passes over a policy that are behind the calls in verdicts.stet.

part of verdicts

fn collect_facts<Fact: Key + Copy + Owned, Duty: Copy + Owned>(
  policy: Policy<Fact, Duty>,
  edit found: Set<Fact>,
) {
  claim every fact: Fact {
    found.has(fact) == ((old found).has(fact) or mentions(policy, fact))
  }

  match policy {
    :rule(rule) => conditions.collect_facts(rule.when, edit found)
    :group(group) => for member in group.members { collect_facts(member, edit found) }
  }
}

// Verdicts are worked out from the rules up, but which of them carried is only known from the top
// down. This tree holds the first pass's answers for the second.
type Outcome<Fact, Duty> { name: Text, verdict: Verdict, kind: OutcomeKind<Fact, Duty> }
type OutcomeKind<Fact, Duty> = rule(RuleOutcome<Fact, Duty>) | group(GroupOutcome<Fact, Duty>)

type RuleOutcome<Fact, Duty> {
  effect: Effect,
  // Its duties, if it applied or might have.
  duties: List<Duty> = [],
  // The facts that kept it from being evaluated, which may repeat.
  lacking: List<Fact> = [],
}

type GroupOutcome<Fact, Duty> {
  method: Method,
  fallback: Effect?,
  members: List<Outcome<Fact, Duty>>,
}

fn judge<Fact: Key + Copy + Owned, Duty: Copy + Owned>(
  policy: Policy<Fact, Duty>,
  facts: Map<Fact, Bool>,
  edit missing: Set<Fact>,
) -> Outcome<Fact, Duty> {
  claim matches(result, policy, facts), mirrors(result, policy, facts)
  claim every fact: Fact {
    missing.has(fact) == ((old missing).has(fact) or lacks(policy, facts, fact))
  }

  claim every fact in missing { (old missing).has(fact) or not facts.has(fact) }

  match policy {
    :rule(rule) => {
      Rule { name, effect, duties, .. } = rule
      match conditions.evaluate(rule.when, facts) {
        :known(true) => Outcome {
          name,
          verdict: effect.verdict(),
          kind: :rule(RuleOutcome { effect, duties }),
        }
        :known(false) => Outcome {
          name,
          verdict: :not_applicable,
          kind: :rule(RuleOutcome { effect }),
        }
        :unknown(lacking) => {
          missing.extend(lacking)
          Outcome {
            name,
            verdict: :undetermined(effect.doubt()),
            kind: :rule(RuleOutcome { effect, duties, lacking }),
          }
        }
      }
    }
    :group(group) => {
      var members = List<Outcome<Fact, Duty>>()
      for at, member in group.members {
        invariant members.size == at
          and every done in 0..at { matches(members[done], group.members[done], facts) }
        invariant every done in 0..at { mirrors(members[done], group.members[done], facts) }

        members.push(judge(member, facts, edit missing))
      }

      proof same_duties(members.size, group.method, members, group.members, facts)
      verdict =
        verdict_with_fallback(group.method, group.fallback, members.map(member => member.verdict))
      Outcome {
        name: group.name,
        verdict,
        kind: :group(GroupOutcome { method: group.method, fallback: group.fallback, members }),
      }
    }
  }
}

fn collect_duties<Fact, Duty: Copy + Owned>(outcome: Outcome<Fact, Duty>, edit duties: List<Duty>) {
  claim identical(duties, old duties + duties_in(outcome))

  match outcome.kind {
    :rule(rule) => if outcome.verdict.is_decisive() { duties.extend(rule.duties) }
    :group(GroupOutcome { method, members, .. }) => {
      for at, won in winning(method, members.map(member => member.verdict)) {
        if won { collect_duties(members[at], edit duties) }
      }
    }
  }
}

// What the groups above a rule or a group have made of it.
internal data Standing {
  // Whether its accept or reject carried all the way to the top.
  carried: Bool,
  // Whether one of them blocks the rules in it that accept, or those that reject.
  accepts_blocked: Bool = false,
  rejects_blocked: Bool = false,
}

// Adds what's still open in an outcome: its pending duties, and the facts that are needed if it
// matters, which may repeat.
fn collect_open<Fact: Key + Copy + Owned, Duty: Copy + Owned>(
  outcome: Outcome<Fact, Duty>,
  standing: Standing,
  edit pending: List<PendingDuty<Duty>>,
  edit needed: List<Fact>,
  policy: ProofOnly<Policy<Fact, Duty>>,
  facts: ProofOnly<Map<Fact, Bool>>,
) {
  proved require mirrors(outcome, policy, facts)

  claim identical(pending, old pending + pending_of(policy, facts, standing))
  claim (old needed).size <= needed.size and identical(needed[..(old needed).size], old needed)
  claim every fact: Fact {
    needed.has(fact) == ((old needed).has(fact) or needs(policy, facts, standing, fact))
  }

  match outcome.kind {
    :rule(RuleOutcome { effect, duties, lacking }) => {
      needed.extend(lacking)
      add_pending(outcome.name, effect, duties, standing, edit pending)
    }
    :group(GroupOutcome { method, fallback, members }) => {
      verdicts = members.map(member => member.verdict)
      standings = member_standings(standing, method, verdicts)
      can_sway = swaying(method, fallback, verdicts)

      spec parts = members_of(policy)
      prove verdicts == verdicts_of(parts, facts)
      for at, member in members {
        invariant identical(
          pending,
          old pending + pending_of_first(at, method, parts, facts, standing),
        )
        invariant every fact: Fact {
          needed.has(fact)
            == ((old needed).has(fact) or any done in 0..at {
              member_matters(method, fallback, parts, facts, standing, done)
                and needs(
                  parts[done],
                  facts,
                  member_standing(standing, method, verdicts, done),
                  fact,
                )
            })
        }

        // Whether a member matters is only known once it has been searched for pending duties.
        (pending_before, needed_before) = (pending.size, needed.size)
        collect_open(member, standings[at], edit pending, edit needed, proof_only(parts[at]), facts)
        matters = can_sway[at] or pending.size > pending_before
        if not matters { needed.truncate(needed_before) }
      }
    }
  }
}

// This and the next are kept apart from `collect_open`, so that each level takes less of the stack.
fn add_pending<Duty: Copy + Owned>(
  name: Str,
  effect: Effect,
  duties: [Duty],
  standing: Standing,
  edit pending: List<PendingDuty<Duty>>,
) {
  is_blocked = if effect is :accept { standing.accepts_blocked } else { standing.rejects_blocked }
  if duties.is_empty() or standing.carried or is_blocked { return }

  rule = Frozen<Text>.of(name)
  pending.append(duties.map(duty => PendingDuty { duty, rule, effect }))
}

fn member_standings(group: Standing, method: Method, members: [Verdict]) -> List<Standing> {
  claim result.size == members.size
  claim every at in 0..members.size { result[at] == member_standing(group, method, members, at) }

  won = winning(method, members)
  accepts_blocked = blocked(method, members, :accept)
  rejects_blocked = blocked(method, members, :reject)
  List.filled_by(members.size, at => Standing {
    carried: group.carried and won[at],
    accepts_blocked: group.accepts_blocked or accepts_blocked[at],
    rejects_blocked: group.rejects_blocked or rejects_blocked[at],
  })
}

// `policy` and `facts` are what the outcome was made from. Only the proof reads them.
fn collect_steps<Fact: Key + Copy + Owned, Duty: Copy + Owned>(
  outcome: Outcome<Fact, Duty>,
  depth: Size,
  carried: Bool,
  edit trace: List<Step<Fact>>,
  policy: ProofOnly<Policy<Fact, Duty>>,
  facts: ProofOnly<Map<Fact, Bool>>,
) {
  // Each group above this step is already in the trace, so the depth can't overflow.
  require depth <= trace.size
  proved require mirrors(outcome, policy, facts)

  claim trace.size > (old trace).size
  claim adds_steps(old trace, trace, places_of(policy, facts, depth, carried), facts)

  Outcome { name, verdict, .. } = outcome
  match outcome.kind {
    :rule(RuleOutcome { lacking, .. }) =>
      trace.push(Step { name, depth, verdict, carried, kind: :rule(Set.of(lacking).keys()) })
    :group(GroupOutcome { method, fallback, members }) => {
      verdicts = members.map(member => member.verdict)
      kind: StepKind<Fact> = if is_conflict(method, verdicts) { :conflict } else { :group(method) }
      fell_back = falls_back(method, fallback, verdicts)
      trace.push(Step { name, depth, verdict, carried, kind, fell_back })

      spec parts = members_of(policy)
      spec own = [Place { policy, depth, carried }]
      prove verdicts == verdicts_of(parts, facts)
      for at, won in winning(method, verdicts) {
        invariant depth < trace.size
        invariant adds_steps(
          old trace,
          trace,
          own + places_of_first(at, method, parts, facts, depth, carried),
          facts,
        )

        spec before = trace
        spec done = own + places_of_first(at, method, parts, facts, depth, carried)
        spec next = places_of(parts[at], facts, depth + 1, carried and won)
        collect_steps(
          members[at],
          depth + 1,
          carried and won,
          edit trace,
          proof_only(parts[at]),
          facts,
        )
        proof steps_join(old trace, before, trace, done, next, facts)
      }
    }
  }
}
