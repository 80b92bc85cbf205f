// Folds nested policies into one verdict: accept, reject, not applicable or undetermined.
//
// Fact is your own type for the yes-or-no questions that rules ask about a submission, and Duty
// is your own type for what has to be done about a verdict.

pub module

must only panic explicitly

part definitions/policies, definitions/trace, definitions/open, proofs/outcome_lemmas

import ./agenda { Agenda }
import ./combining {
  blocked, spec_blocked, verdict_with_fallback, spec_verdict_with_fallback, falls_back,
  spec_is_conflict, is_conflict, swaying, spec_swaying, spec_falls_back, winning, spec_winning,
}
import ./conditions
import ./steps

pub type Effect = combining.Effect
pub type Doubt = combining.Doubt
pub type Verdict = combining.Verdict
pub type Method = combining.Method
pub type Condition<Fact: Key + Copy> = conditions.Condition<Fact>
pub type Step<Fact> = steps.Step<Fact>
pub type StepKind<Fact> = steps.StepKind<Fact>

pub type Policy<Fact: Key + Copy + Owned, Duty: Copy + Owned> =
  | rule(Rule<Fact, Duty>)
  | group(Group<Fact, Duty>)

// Gives its effect if `when` holds, and is not applicable if it doesn't. If that can't be told, the
// rule is undetermined, and remembers its effect.
pub data Rule<Fact: Key + Copy + Owned, Duty: Copy + Owned> {
  name: Text,
  effect: Effect,
  when: Condition<Fact>,
  duties: List<Duty> = [],
}

pub data Group<Fact: Key + Copy + Owned, Duty: Copy + Owned> {
  name: Text,
  method: Method,
  members: List<Policy<Fact, Duty>>,
  // The group's verdict if no member accepts or rejects. The group is undetermined instead if
  // settling an undetermined member could give another verdict.
  fallback: Effect? = none,
}

pub data Decision<Fact: Key + Copy + Owned, Duty: Copy + Owned> {
  verdict: Verdict,
  // The duties of the rules whose accept or reject carried to the top, in the policy's order.
  duties: List<Duty>,
  // The facts that kept any rule from being evaluated, once each, in the policy's order.
  missing: List<Fact>,
  // A step for every rule and group, in the policy's order.
  trace: List<Step<Fact>>,
  // The duties that may still become owed as more facts are learned, in the policy's order.
  pending: List<PendingDuty<Duty>>,
  // The missing facts that are worth finding, once each, in the order in which the rules that
  // matter name them. If there are none, the verdict and the duties are final.
  needed: List<Fact>,
}

pub data PendingDuty<Duty: Copy + Owned> {
  duty: Duty,
  // The name of its rule. A rule's entries share it, or a long name with many duties would take
  // memory out of all proportion to the policy.
  rule: Frozen<Text>,
  // The verdict with which it would be owed.
  effect: Effect,
}

// Makes the facts for `decide`, by calling `look_up` on each fact that the policy mentions, in
// order. It should return none for one that's unavailable. Each is asked about once, however many
// rules use it, so that they all see the same answer. If `look_up` fails, so does this.
pub fn Policy.gather_facts<Fact: Key + Copy + Owned, Duty: Copy + Owned, E>(
  self,
  look_up: fn(Fact) -> Bool? fails E,
) -> Map<Fact, Bool> fails E {
  claim terminates
  claim never panics except ["deep recursion"]

  var mentioned = Set<Fact>(), facts = Map<Fact, Bool>()
  collect_facts(self, edit mentioned)
  for fact in mentioned {
    // No fact has an answer before its turn, so none is overwritten.
    invariant every done, _ in facts { not _rest.has(done) }

    if look_up(fact) is some(holds) { facts[fact] = holds }
  }

  facts
}

// Makes the facts for `decide` from those that are `given`, by calling `look_up` on only the facts
// that are needed. Each time, it asks about the first that it hasn't asked about, judged on all
// that's known by then. `look_up` should return none for one that's unavailable, and if it fails,
// so does this.
pub fn Policy.gather_needed_facts<Fact: Key + Copy + Owned, Duty: Copy + Owned, E>(
  self,
  given: Map<Fact, Bool>,
  look_up: fn(Fact) -> Bool? fails E,
) -> Map<Fact, Bool> fails E {
  claim terminates

  // It never asks about a fact that was given, or about one twice.
  claim before ask<Fact>(fact) { not given.has(fact) and ask<Fact>(fact) never called }

  // When it returns, each fact that's still needed has turned out to be unavailable.
  claim if succeeds {
    every fact: Fact {
      if needs(self, result, top_standing(self, result), fact) {
        not result.has(fact) and ask<Fact>(fact) returned none
      }
    }
  }

  var agenda = Agenda.new(self), facts = copy given, unavailable = Set<Fact>()
  for fact, holds in given { agenda.learn(fact, holds) }
  for position in 0..agenda.size() {
    invariant every fact, holds in given { facts.get(fact) == some(holds) }
    invariant every fact in unavailable { not facts.has(fact) and ask<Fact>(fact) returned none }
    invariant every fact: Fact {
      if ask<Fact>(fact) called { facts.has(fact) or unavailable.has(fact) }
    }

    fact = agenda.needed_at(position) else continue
    if facts.has(fact) or unavailable.has(fact) { continue }

    if ask(fact, look_up) is some(holds) {
      facts[fact] = holds
      agenda.learn(fact, holds)
    } else {
      unavailable.add(fact)
    }
  }

  // The agenda is only tested, and stopping too soon could lose a duty, so `decide` checks it.
  if not @decide(facts).needed.all(fact => unavailable.has(fact)) {
    panic("the agenda offers every fact that's needed")
  }

  facts
}

// A proof can't name the calls of a function that's passed in, but it can name this one's.
internal fn ask<Fact, E>(fact: Fact, look_up: fn(Fact) -> Bool? fails E) -> Bool? fails E {
  look_up(fact)
}

// Decides on one submission. A fact that isn't in `facts` is unavailable, and not false.
pub fn Policy.decide(self, facts: Map<Fact, Bool>) -> Decision<Fact, Duty> {
  // It returns, unless the policy is nested so deeply that the stack runs out.
  claim terminates
  claim never panics except ["deep recursion"]

  claim result.verdict == verdict_of(self, facts)
  claim identical(result.duties, duties_of(self, facts))
  claim every fact: Fact { result.missing.has(fact) == lacks(self, facts, fact) }
  claim result.missing.all_distinct(fact => fact)

  // A fact that was given is never called missing.
  claim every fact in result.missing { not facts.has(fact) }

  // The trace has a true step for every rule and group, in order, and nothing else.
  claim describes_all(result.trace, outline(self, facts), facts)

  claim identical(result.pending, pending_of(self, facts, top_standing(self, facts)))
  claim every fact: Fact {
    result.needed.has(fact) == needs(self, facts, top_standing(self, facts), fact)
  }

  claim result.needed.all_distinct(fact => fact)

  var missing = Set<Fact>()
  outcome = judge(self, facts, edit missing)

  var duties = List<Duty>(), trace = List<Step<Fact>>()
  collect_duties(outcome, edit duties)
  carried = outcome.verdict.is_decisive()
  collect_steps(outcome, 0, carried, edit trace, proof_only(self), proof_only(facts))

  var pending = List<PendingDuty<Duty>>(), needed = List<Fact>()
  collect_open(
    outcome,
    Standing { carried },
    edit pending,
    edit needed,
    proof_only(self),
    proof_only(facts),
  )
  Decision {
    verdict: outcome.verdict,
    duties,
    missing: missing.keys(),
    trace,
    pending,
    needed: Set.of(needed).keys(),
  }
}

// Returns the trace as text for a person to read, with a line for each step.
pub fn Decision.explain<Fact: Key + Copy + Owned + Shown, Duty: Copy + Owned>(self) -> Text {
  claim terminates
  claim never panics

  @trace.map(step => step.line()).join("\n")
}

fn collect_facts<Fact: Key + Copy + Owned, Duty: Copy + Owned>(
  policy: Policy<Fact, Duty>,
  edit found: Set<Fact>,
) {
  claim every fact: Fact {
    found.has(fact) == ((old found).has(fact) or mentions(policy, fact))
  }

  match policy {
    :rule(rule) => conditions.collect_facts(rule.when, edit found)
    :group(group) => for member in group.members { collect_facts(member, edit found) }
  }
}

// Verdicts are worked out from the rules up, but which of them carried is only known from the top
// down. This tree holds the first pass's answers for the second.
type Outcome<Fact, Duty> { name: Text, verdict: Verdict, source: Source<Fact, Duty> }

// A rule has its duties if it applied or might have, and the facts that it lacked if it couldn't be
// evaluated.
type Source<Fact, Duty> =
  | rule(Effect, List<Duty>, List<Fact>)
  | group(Method, Effect?, List<Outcome<Fact, Duty>>)

fn judge<Fact: Key + Copy + Owned, Duty: Copy + Owned>(
  policy: Policy<Fact, Duty>,
  facts: Map<Fact, Bool>,
  edit missing: Set<Fact>,
) -> Outcome<Fact, Duty> {
  claim matches(result, policy, facts), mirrors(result, policy, facts)
  claim every fact: Fact {
    missing.has(fact) == ((old missing).has(fact) or lacks(policy, facts, fact))
  }

  claim every fact in missing { (old missing).has(fact) or not facts.has(fact) }

  match policy {
    :rule(rule) => {
      Rule { name, effect, duties, .. } = rule
      match conditions.evaluate(rule.when, facts) {
        :known(true) => Outcome {
          name,
          verdict: effect.verdict(),
          source: :rule(effect, duties, []),
        }
        :known(false) => Outcome { name, verdict: :not_applicable, source: :rule(effect, [], []) }
        :unknown(lacking) => {
          missing.extend(lacking)
          Outcome {
            name,
            verdict: :undetermined(effect.doubt()),
            source: :rule(effect, duties, lacking),
          }
        }
      }
    }
    :group(group) => {
      var members = List<Outcome<Fact, Duty>>()
      for at, member in group.members {
        invariant members.size == at
          and every done in 0..at { matches(members[done], group.members[done], facts) }
        invariant every done in 0..at { mirrors(members[done], group.members[done], facts) }

        members.push(judge(member, facts, edit missing))
      }

      proof same_duties(members.size, group.method, members, group.members, facts)
      verdict =
        verdict_with_fallback(group.method, group.fallback, members.map(member => member.verdict))
      Outcome { name: group.name, verdict, source: :group(group.method, group.fallback, members) }
    }
  }
}

fn collect_duties<Fact, Duty: Copy + Owned>(outcome: Outcome<Fact, Duty>, edit duties: List<Duty>) {
  claim identical(duties, old duties + duties_in(outcome))

  match outcome.source {
    :rule(_, own, _) => if outcome.verdict.is_decisive() { duties.extend(own) }
    :group(method, _, members) => {
      for at, won in winning(method, members.map(member => member.verdict)) {
        if won { collect_duties(members[at], edit duties) }
      }
    }
  }
}

// What the groups above a rule or a group have made of it.
internal data Standing {
  // Whether its accept or reject carried all the way to the top.
  carried: Bool,
  // Whether one of them blocks the rules in it that accept, or those that reject.
  accepts_blocked: Bool = false,
  rejects_blocked: Bool = false,
}

// Adds what's still open in an outcome: its pending duties, and the facts that are needed if it
// matters, which may repeat.
fn collect_open<Fact: Key + Copy + Owned, Duty: Copy + Owned>(
  outcome: Outcome<Fact, Duty>,
  standing: Standing,
  edit pending: List<PendingDuty<Duty>>,
  edit needed: List<Fact>,
  policy: ProofOnly<Policy<Fact, Duty>>,
  facts: ProofOnly<Map<Fact, Bool>>,
) {
  proved require mirrors(outcome, policy, facts)

  claim identical(pending, old pending + pending_of(policy, facts, standing))
  claim (old needed).size <= needed.size and identical(needed[..(old needed).size], old needed)
  claim every fact: Fact {
    needed.has(fact) == ((old needed).has(fact) or needs(policy, facts, standing, fact))
  }

  match outcome.source {
    :rule(effect, own, lacking) => {
      needed.extend(lacking)
      add_pending(outcome.name, effect, own, standing, edit pending)
    }
    :group(method, fallback, members) => {
      verdicts = members.map(member => member.verdict)
      standings = member_standings(standing, method, verdicts)
      can_sway = swaying(method, fallback, verdicts)

      spec parts = members_of(policy)
      prove verdicts == verdicts_of(parts, facts)
      for at, member in members {
        invariant identical(
          pending,
          old pending + pending_of_first(at, method, parts, facts, standing),
        )
        invariant every fact: Fact {
          needed.has(fact)
            == ((old needed).has(fact) or any done in 0..at {
              member_matters(method, fallback, parts, facts, standing, done)
                and needs(
                  parts[done],
                  facts,
                  member_standing(standing, method, verdicts, done),
                  fact,
                )
            })
        }

        // Whether a member matters is only known once it has been searched for pending duties.
        (pending_before, needed_before) = (pending.size, needed.size)
        collect_open(member, standings[at], edit pending, edit needed, proof_only(parts[at]), facts)
        matters = can_sway[at] or pending.size > pending_before
        if not matters { needed.truncate(needed_before) }
      }
    }
  }
}

// This and the next are kept apart from `collect_open`, so that each level takes less of the stack.
fn add_pending<Duty: Copy + Owned>(
  name: Str,
  effect: Effect,
  duties: [Duty],
  standing: Standing,
  edit pending: List<PendingDuty<Duty>>,
) {
  is_blocked = if effect is :accept { standing.accepts_blocked } else { standing.rejects_blocked }
  if duties.is_empty() or standing.carried or is_blocked { return }

  rule = Frozen<Text>.of(name)
  pending.append(duties.map(duty => PendingDuty { duty, rule, effect }))
}

fn member_standings(group: Standing, method: Method, members: [Verdict]) -> List<Standing> {
  claim result.size == members.size
  claim every at in 0..members.size { result[at] == member_standing(group, method, members, at) }

  won = winning(method, members)
  accepts_blocked = blocked(method, members, :accept)
  rejects_blocked = blocked(method, members, :reject)
  List.filled_by(members.size, at => Standing {
    carried: group.carried and won[at],
    accepts_blocked: group.accepts_blocked or accepts_blocked[at],
    rejects_blocked: group.rejects_blocked or rejects_blocked[at],
  })
}

// `policy` and `facts` are what the outcome was made from. Only the proof reads them.
fn collect_steps<Fact: Key + Copy + Owned, Duty: Copy + Owned>(
  outcome: Outcome<Fact, Duty>,
  depth: Size,
  carried: Bool,
  edit trace: List<Step<Fact>>,
  policy: ProofOnly<Policy<Fact, Duty>>,
  facts: ProofOnly<Map<Fact, Bool>>,
) {
  // Each group above this step is already in the trace, so the depth can't overflow.
  require depth <= trace.size
  proved require mirrors(outcome, policy, facts)

  claim trace.size > (old trace).size
  claim adds_steps(old trace, trace, places_of(policy, facts, depth, carried), facts)

  Outcome { name, verdict, source } = outcome
  match source {
    :rule(_, _, lacking) =>
      trace.push(Step { name, depth, verdict, carried, kind: :rule(Set.of(lacking).keys()) })
    :group(method, fallback, members) => {
      verdicts = members.map(member => member.verdict)
      kind: StepKind<Fact> = if is_conflict(method, verdicts) { :conflict } else { :group(method) }
      fell_back = falls_back(method, fallback, verdicts)
      trace.push(Step { name, depth, verdict, carried, kind, fell_back })

      spec parts = members_of(policy)
      spec own = [Place { policy, depth, carried }]
      prove verdicts == verdicts_of(parts, facts)
      for at, won in winning(method, verdicts) {
        invariant depth < trace.size
        invariant adds_steps(
          old trace,
          trace,
          own + places_of_first(at, method, parts, facts, depth, carried),
          facts,
        )

        spec before = trace
        spec done = own + places_of_first(at, method, parts, facts, depth, carried)
        spec next = places_of(parts[at], facts, depth + 1, carried and won)
        collect_steps(
          members[at],
          depth + 1,
          carried and won,
          edit trace,
          proof_only(parts[at]),
          facts,
        )
        proof steps_join(old trace, before, trace, done, next, facts)
      }
    }
  }
}
