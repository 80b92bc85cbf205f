// Compares the package with a plain model, which knows how to combine only verdicts that are
// certain. It finds the rest by trying everything that each undetermined member might have said.

import sim
import verdicts { Condition, Effect, Group, Method, Policy, Rule, Verdict }

// With only three, rules often share a fact.
type Question = signed | large | late
type Sample = Policy<Question, Int>
type Facts = Map<Question, Bool>

// One way that things might have gone. `by` is the member that decided, where that matters.
data World { said: Said, by: Int? = none }
type Said = accept | reject | nothing | clash

fn options(verdict: Verdict) -> List<Said> {
  match verdict {
    :accept => [:accept]
    :reject => [:reject]
    :not_applicable => [:nothing]
    :undetermined(:might_accept) => [:accept, :nothing]
    :undetermined(:might_reject) => [:reject, :nothing]
    :undetermined(:might_do_either) => [:accept, :reject, :nothing]
  }
}

fn World.after(self, method: Method, at: Int, said: Said) -> World {
  if said is :nothing { return self }

  match method {
    :rejection_first => if @said is :reject { self } else { World { said } }
    :acceptance_first => if @said is :accept { self } else { World { said } }
    :first_applicable => if @said is :nothing { World { said, by: at } } else { self }
    :exactly_one => World { said: if @said is :nothing { said } else { :clash } }
  }
}

fn group_verdict(method: Method, members: [Verdict]) -> Verdict {
  var worlds = Set.of([World { said: :nothing }])
  for at, member in members {
    worlds = Set.of(
      worlds.keys().flat_map(world => options(member).map(said => world.after(method, at, said)))
    )
  }

  accepts = worlds.any(world => world.said is :accept | :clash)
  rejects = worlds.any(world => world.said is :reject | :clash)
  match (accepts, rejects) {
    (true, true) => :undetermined(:might_do_either)
    (true, false) => if worlds.size == 1 { :accept } else { :undetermined(:might_accept) }
    (false, true) => if worlds.size == 1 { :reject } else { :undetermined(:might_reject) }
    (false, false) => :not_applicable
  }
}

// The group falls back if no member accepts or rejects, and no member could change that verdict by
// doing so. Otherwise the fallback is one more thing that the group might say.
fn verdict_with_fallback(method: Method, fallback: Effect?, members: [Verdict]) -> Verdict {
  plain = group_verdict(method, members)
  effect = fallback else return plain
  if members.has(:accept) or members.has(:reject) { return plain }

  (own, opposite) = if effect is :accept {
    (Verdict.accept, Said.reject)
  } else {
    (Verdict.reject, Said.accept)
  }

  if one_member_settled(members).all(later => group_verdict(method, later) == own) { return own }
  if options(plain).has(opposite) { :undetermined(:might_do_either) } else { plain }
}

// Each way in which one of these members might turn out to accept or reject.
fn one_member_settled(members: [Verdict]) -> List<List<Verdict>> {
  var ways = List<List<Verdict>>()
  for at, member in members {
    for said in options(member) {
      if said is :nothing { continue }
      var later = copy members
      later[at] = if said is :accept { :accept } else { :reject }
      ways.push(later)
    }
  }

  ways
}

// False is 0, unknown is 1 and true is 2.
fn truth(condition: Condition<Question>, facts: Facts) -> Int {
  match condition {
    :always => 2
    :fact(fact) => match facts.get(fact) {
      some(false) => 0
      none => 1
      some(true) => 2
    }
    :negated(inner) => 2 - truth(inner, facts)
    :all_of(parts) => parts.map(part => truth(part, facts)).min() else 2
    :any_of(parts) => parts.map(part => truth(part, facts)).max() else 0
  }
}

fn gaps(condition: Condition<Question>, facts: Facts) -> List<Question> {
  if truth(condition, facts) != 1 { return [] }

  match condition {
    :always => []
    :fact(fact) => [fact]
    :negated(inner) => gaps(inner, facts)
    :all_of(parts) | :any_of(parts) => parts.flat_map(part => gaps(part, facts))
  }
}

// A rule or a group, as the model sees it.
data Row {
  name: Text,
  depth: Int = 0,
  verdict: Verdict,
  carried: Bool,
  duties: List<Int> = [],
  gaps: List<Question> = [],
  clashes: Bool = false,
  fell_back: Bool = false,
  // A group has no effect.
  effect: Effect? = none,
  blocked: Bool = false,
}

fn rows(policy: Sample, facts: Facts) -> List<Row> {
  match policy {
    :rule(rule) => [rule_row(rule, facts)]
    :group(group) => group_rows(group, facts)
  }
}

fn rule_row(rule: Rule<Question, Int>, facts: Facts) -> Row {
  verdict: Verdict = match (truth(rule.when, facts), rule.effect) {
    (0, _) => :not_applicable
    (1, :accept) => :undetermined(:might_accept)
    (1, :reject) => :undetermined(:might_reject)
    (_, :accept) => :accept
    (_, :reject) => :reject
  }

  Row {
    name: rule.name,
    verdict,
    carried: verdict is :accept | :reject,
    duties: rule.duties,
    gaps: gaps(rule.when, facts),
    effect: rule.effect,
  }
}

fn group_rows(group: Group<Question, Int>, facts: Facts) -> List<Row> {
  members = group.members.map(member => rows(member, facts))
  verdicts = members.map(member => member[0].verdict)
  verdict = verdict_with_fallback(group.method, group.fallback, verdicts)
  clashes = group.method is :exactly_one
    and members.count(member => member[0].verdict is :accept | :reject) >= 2
  fell_back = verdict is :accept | :reject and not verdicts.has(verdict)

  var found: List<Row> = [
    Row { name: group.name, verdict, carried: verdict is :accept | :reject, clashes, fell_back },
  ]
  var is_open = true
  for at, member in members {
    earlier = members[..at].map(other => other[0].verdict)
    others = earlier + members[at + 1..].map(other => other[0].verdict)
    agrees = is_open and member[0].verdict == verdict
    if agrees and group.method is :first_applicable { is_open = false }
    for row in member {
      blocked = row.blocked or match group.method {
        :rejection_first => row.effect == Effect.accept and others.has(:reject)
        :acceptance_first => row.effect == Effect.reject and others.has(:accept)
        :first_applicable => earlier.has(:accept) or earlier.has(:reject)
        :exactly_one => others.has(:accept) or others.has(:reject)
      }

      found.push(Row { ..row, depth: row.depth + 1, carried: row.carried and agrees, blocked })
    }
  }

  found
}

fn Row.pending(self) -> List<(Int, Text, Effect)> {
  effect = @effect else return []
  if @verdict is :not_applicable or @carried or @blocked { return [] }
  @duties.map(duty => (duty, @name, effect))
}

// The facts that are needed by the rule or group in this row, which matters.
fn needed_at(policy: Sample, model: [Row], start: Int) -> List<Question> {
  :group(group) = policy else return model[start].gaps
  top = model[start]
  var needed = List<Question>(), at = start + 1, is_past_winner = false
  for member in group.members {
    end = at
      + 1
      + (model[at + 1..].find_where(row => row.depth <= top.depth + 1) else model.size - at - 1)
    has_pending = model[at..end].any(row => not row.pending().is_empty())
    both_undetermined = top.verdict is :undetermined(_) and model[at].verdict is :undetermined(_)
    if has_pending or (both_undetermined and not top.clashes and not is_past_winner) {
      needed.append(needed_at(member, model, at))
    }

    if group.method is :first_applicable and model[at].verdict is :accept | :reject {
      is_past_winner = true
    }

    at = end
  }

  needed
}

fn without_repeats(questions: [Question]) -> List<Question> {
  var kept = List<Question>()
  for question in questions { kept.push_unique(question) }
  kept
}

fn expect_agreement(policy: Sample, facts: Facts) {
  decision = policy.decide(facts)
  model = rows(policy, facts)
  expect decision.verdict == model[0].verdict
  expect decision.duties == model.filter(row => row.carried).flat_map(row => row.duties)
  expect decision.missing == without_repeats(model.flat_map(row => row.gaps))
  expect decision.pending.map(entry => (entry.duty, entry.rule.value, entry.effect))
    == model.flat_map(row => row.pending())
  expect decision.needed == without_repeats(needed_at(policy, model, 0))

  expect decision.trace.size == model.size
  for at, step in decision.trace {
    row = model[at]
    expect step.name == row.name and step.depth == row.depth
    expect step.verdict == row.verdict and step.carried == row.carried
    expect (step.kind is :conflict) == row.clashes
    expect step.fell_back == row.fell_back
    if step.kind is :rule(missing) { expect missing == without_repeats(row.gaps) }
  }
}

test "any policy agrees with the model" (policy: Sample, facts: Facts) {
  expect_agreement(policy, facts)
}

test "gathering facts gives the same decision as passing them all" (policy: Sample, facts: Facts) {
  expect policy.decide(policy.gather_facts(fact => facts.get(fact))) == policy.decide(facts)
}

// Rules that give each verdict that a rule can, if only `signed` and `large` are known.
fn every_rule(duty: Int) -> List<Sample> {
  var rules = List<Sample>()
  for fact in Question.all {
    rules.push(:rule(Rule { name: "accept", effect: :accept, when: :fact(fact), duties: [duty] }))
    rules.push(:rule(Rule { name: "reject", effect: :reject, when: :fact(fact), duties: [duty] }))
  }

  rules
}

test "every small nested policy agrees with the model" {
  outer = each(Method.all)
  inner = each(Method.all)
  facts = Map.of_pairs([(Question.signed, true), (Question.large, false)])
  for a in every_rule(1) {
    for b in every_rule(2) {
      for c in every_rule(3) {
        for d in every_rule(4) {
          nested: Sample = :group(Group { name: "inner", method: inner, members: [b, c] })
          expect_agreement(
            :group(Group { name: "outer", method: outer, members: [a, nested, d] }),
            facts,
          )
        }
      }
    }
  }
}

test "every small nested policy with fallbacks agrees with the model" {
  set_time_limit(120s)
  fallbacks: List<Effect?> = [none, :accept, :reject]
  outer = Group<Question, Int> {
    name: "outer",
    method: each(Method.all),
    members: [],
    fallback: each(fallbacks),
  }

  inner = Group<Question, Int> {
    name: "inner",
    method: each(Method.all),
    members: [],
    fallback: each(fallbacks),
  }

  facts = Map.of_pairs([(Question.signed, true), (Question.large, false)])
  for a in every_rule(1) {
    for b in every_rule(2) {
      for c in every_rule(3) {
        nested: Sample = :group(Group { ..inner, members: [a, b] })
        expect_agreement(:group(Group { ..outer, members: [nested, c] }), facts)
      }
    }
  }
}

fn shuffled(policy: Sample) -> Sample {
  :group(group) = policy else return policy
  var members = group.members.map(member => shuffled(member))
  if group.method is :rejection_first | :acceptance_first {
    for at in 1..members.size { members.swap(at, Sim.below(at + 1)) }
  }

  :group(Group { ..group, members })
}

test "reordering changes nothing but the order of the duties and the missing facts" (
  policy: Sample,
  facts: Facts,
) {
  before = policy.decide(facts)
  after = shuffled(policy).decide(facts)
  expect after.verdict == before.verdict
  expect after.duties.sorted() == before.duties.sorted()
  expect Set.of(after.missing) == Set.of(before.missing)
}

test "supplying the missing facts leaves nothing undetermined but a conflict" (
  policy: Sample,
  facts: Facts,
  answers: Set<Question>,
) {
  early = policy.decide(facts)
  var more = copy facts
  for fact in early.missing { more[fact] = answers.has(fact) }

  late = policy.decide(more)
  expect late.missing == []
  expect late.verdict is not :undetermined(_) or late.trace.any(step => step.kind is :conflict)
  expect early.duties.all(duty => late.duties.has(duty))
}

test "a duty that's owed later was already owed, or pending with that verdict" (
  policy: Sample,
  facts: Facts,
  learned: Facts,
) {
  var more = copy learned
  for fact, holds in facts { more[fact] = holds }

  early = policy.decide(facts)
  late = policy.decide(more)
  foreseen = early.duties
    + early.pending.filter(entry => entry.effect.verdict() == late.verdict).map(entry => entry.duty)
  for duty in late.duties {
    expect late.duties.count(other => other == duty) <= foreseen.count(other => other == duty)
  }
}

test "learning facts that aren't needed changes neither the verdict nor the duties" (
  policy: Sample,
  facts: Facts,
  learned: Facts,
) {
  early = policy.decide(facts)
  var more = copy facts
  for fact, holds in learned {
    if not facts.has(fact) and not early.needed.has(fact) { more[fact] = holds }
  }

  late = policy.decide(more)
  expect late.verdict == early.verdict and late.duties == early.duties
}

// Gathers as the rule is worded, by working out what's needed again after each answer.
fn expect_gathering_agrees(policy: Sample, given: Facts, answers: Facts) {
  var known = copy given, expected = List<Question>()
  while needed_at(policy, rows(policy, known), 0).first_where(fact => not expected.has(fact))
      is some(fact) {
    expected.push(fact)
    if answers.get(fact) is some(holds) { known[fact] = holds }
  }

  var asked = List<Question>()
  facts = policy.gather_needed_facts(given, fact => {
    asked.push(fact)
    answers.get(fact)
  })

  expect asked == expected and facts == known

  var everything = policy.gather_facts(fact => answers.get(fact))
  for fact, holds in given { everything[fact] = holds }
  (thrifty, full) = (policy.decide(facts), policy.decide(everything))
  expect thrifty.verdict == full.verdict and thrifty.duties == full.duties
}

test "gathering what's needed agrees with the model, and with looking up everything" (
  policy: Sample,
  given: Facts,
  answers: Facts,
) {
  expect_gathering_agrees(policy, given, answers)
  expect_gathering_agrees(policy, Map(), answers)
}

// The words for a verdict, worked out from the model's own account of it.
fn words(verdict: Verdict) -> Text {
  said = options(verdict).filter(option => option is not :nothing).map(option => option.name)
  if said.is_empty() { return "not applicable" }
  if verdict is :undetermined(_) { "undetermined (might {said.join(" or ")})" } else { said[0] }
}

test "the text has one line for each step, which says what the model does" (
  policy: Sample,
  facts: Facts,
) {
  decision = policy.decide(facts)
  lines = decision.explain().split('\n').list()
  expect lines.map(line => copy line) == decision.trace.map(step => step.line())

  model = rows(policy, facts)
  expect lines.size == model.size
  for at, row in model {
    var ending = ": {words(row.verdict)}"
    if row.carried { ending += ", carried" }
    if row.fell_back { ending += ", by fallback" }
    if row.clashes { ending += ", several members apply" }
    if not row.gaps.is_empty() {
      ending += ", missing {without_repeats(row.gaps).map(gap => gap.name).join(", ")}"
    }

    expect lines[at].size - lines[at].trim_start().size == 2 * min(row.depth, 32)
    expect lines[at].ends_with(ending)
  }
}
