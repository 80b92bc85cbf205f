// Both ways of gathering facts.

import random
import verdicts { Condition, Effect, Group, Method, Policy, Rule }
import ./helpers { Sample, accept_if, gathered, given, group, pending, reject_if, rule }

// Gathering every fact.

test "each fact is looked up once, and one that's unavailable is left out" {
  when =
    Condition<Text>.all_of([:always, :negated(:fact("no")), :any_of([:fact("gap"), :fact("yes")])])
  inner = group("inner", :exactly_one, none, [rule("nested", :reject, when)])
  var asked = List<Text>()
  facts = group("top", :rejection_first, none, [accept_if("yes"), inner, reject_if("gap")])
    .gather_facts(fact => {
      asked.push(fact)
      if fact == "gap" { none } else { fact == "yes" }
    })

  expect asked == ["yes", "no", "gap"]
  expect facts == given("yes", "no")
}

test "rules that share a fact see one answer, even if the lookup would change its mind" {
  policy = group("top", :rejection_first, none, [reject_if("gap"), accept_if("gap")])
  var calls = 0
  facts = policy.gather_facts(_ => {
    calls += 1
    if calls == 1 { none } else { false }
  })

  expect facts.is_empty() and policy.decide(facts).missing == ["gap"]
}

data Outage { fact: Text }

test "a lookup that fails isn't taken for an unavailable fact" {
  expect accept_if("yes").gather_facts(fact => fail Outage { fact }) fails Outage { fact: "yes" }
}

// Gathering only what's needed.

fn claims_policy() -> Sample {
  group("top", :rejection_first, none, [
    rule("both", :reject, :all_of([:fact("a"), :fact("b")])),
    rule("claim", :reject, :fact("c"), ["legal"]),
    rule("signed", :accept, :fact("d"), ["record"]),
    rule("expired", :reject, :fact("e")),
  ])
}

test "gathering stops once nothing is needed" {
  (asked, facts) = gathered(claims_policy(), given(""), given("b c d e", "a"))
  expect asked == "a c" and facts == given("c", "a")

  decision = claims_policy().decide(facts)
  expect decision.verdict == :reject and decision.duties == ["legal"]
  expect decision.missing == ["d", "e"] and pending(decision) == [] and decision.needed == []
}

test "gathering goes on past a fact that's unavailable" {
  (asked, facts) = gathered(claims_policy(), given(""), given("b d", "c e"))
  expect asked == "a b c d e" and facts == given("b d", "c e")

  decision = claims_policy().decide(facts)
  expect decision.verdict == :undetermined(:might_do_either)
  expect pending(decision) == ["record, signed, accept"] and decision.needed == ["a"]
}

test "gathering starts from the facts that I have" {
  (asked, facts) = gathered(claims_policy(), given("e"), given("", "c"))
  expect asked == "c" and facts == given("e", "c")

  decision = claims_policy().decide(facts)
  expect decision.verdict == :reject and decision.duties == []
}

test "gathering keeps a fact of mine that the policy doesn't mention" {
  expect gathered(claims_policy(), given("c z"), given("", "c z")) == ("", given("c z"))
}

test "gathering fails with the lookup, and asks no more" {
  var asked = List<Text>()
  expect claims_policy().gather_needed_facts(given(""), fact => {
    asked.push(fact)
    if fact == "b" { fail Outage { fact } }
    true
  }) fails Outage { fact: "b" }

  expect asked == ["a", "b"]
}

fn look_up_until_b(fact: Str, edit asked: List<Text>) -> Bool? {
  asked.push(fact)
  if fact == "b" { fail Outage { fact } }
  false
}

test "a lookup that would fail does no harm if its fact isn't needed" {
  policy = rule("all", :accept, :all_of([:fact("a"), :fact("b"), :fact("c")]))
  var asked = List<Text>()
  expect policy.gather_facts(fact => look_up_until_b(fact, edit asked)) fails Outage { fact: "b" }
  expect asked == ["a", "b"]

  asked.clear()
  facts = policy.gather_needed_facts(given(""), fact => look_up_until_b(fact, edit asked))
  expect asked == ["a"] and policy.decide(facts).verdict == :not_applicable
}

test "an answer that settles a later rule spares the lookups before it" {
  policy = group("top", :rejection_first, none, [
    rule("both", :accept, :all_of([:fact("a"), :fact("b")]), ["record"]),
    rule("signed", :accept, :fact("c"), ["record"]),
    rule("embargo", :reject, :fact("a")),
  ])
  expect gathered(policy, given(""), given("a b c")).0 == "a"
}

test "100,000 rules that each need a fact of their own are gathered only up to the first accept" {
  set_time_limit(120s)
  members = List.filled_by(100_000, at => rule("rule", :accept, :fact("{at}")))
  policy = group("top", :acceptance_first, none, members)
  first_true = each(0, 99_999)
  var asked = 0
  facts = policy.gather_needed_facts(given(""), fact => {
    expect fact == "{asked}"
    asked += 1
    asked > first_true
  })

  expect asked == first_true + 1
  decision = policy.decide(facts)
  expect decision.verdict == :accept and pending(decision) == [] and decision.needed == []
}

// The rest compares gathering with deciding again after each answer. Generated policies are small
// and have few facts, so these are built from a seed, to have many answers that each change
// something.

fn random_condition(edit rng: random.Rng, fact_count: Int, depth: Int) -> Condition<Int> {
  kind = if depth == 0 { 0 } else { rng.below(10) }
  if kind < 5 { return :fact(rng.below(fact_count)) }
  if kind == 5 { return :always }
  if kind == 6 {
    return :negated(random_condition(edit rng, fact_count, depth - 1))
  }

  parts = List.filled_by(rng.below(4), _ => random_condition(edit rng, fact_count, depth - 1))
  if rng.below(2) == 0 { :all_of(parts) } else { :any_of(parts) }
}

// With `has_fallbacks`, about two groups in three have one.
fn random_policy(
  edit rng: random.Rng,
  fact_count: Int,
  has_fallbacks: Bool,
  depth: Int,
) -> Policy<Int, Int> {
  if depth == 0 or rng.below(4) == 0 {
    effect = Effect.all[rng.below(2)]
    when = random_condition(edit rng, fact_count, 3)
    duties = List.filled_by(rng.below(2), _ => rng.below(1_000))
    return :rule(Rule { name: "rule", effect, when, duties })
  }

  members =
    List.filled_by(rng.below(5), _ => random_policy(edit rng, fact_count, has_fallbacks, depth - 1))
  fallback = if has_fallbacks { Effect.all.get(rng.below(3)) } else { none }
  :group(Group { name: "group", method: Method.all[rng.below(4)], members, fallback })
}

fn random_facts(edit rng: random.Rng, fact_count: Int, percent_known: Int) -> Map<Int, Bool> {
  var facts = Map<Int, Bool>()
  for fact in 0..fact_count {
    if rng.below(100) < percent_known { facts[fact] = rng.below(2) == 0 }
  }

  facts
}

test "each question is the first needed fact that's left, and nothing is lost by stopping" {
  set_time_limit(120s)
  fact_count = each(4, 12, 60)
  has_fallbacks = each(false, true)
  var rng = random.new(u64(fact_count))
  for _ in 0..2_000 {
    policy = random_policy(edit rng, fact_count, has_fallbacks, 4)
    given = random_facts(edit rng, fact_count, 15)
    answers = random_facts(edit rng, fact_count, 85)

    var known = copy given, asked = Set<Int>()
    facts = policy.gather_needed_facts(given, fact => {
      expect policy.decide(known).needed.first_where(other => not asked.has(other)) == fact
      asked.add(fact)
      if answers.get(fact) is some(holds) { known[fact] = holds }
      answers.get(fact)
    })

    decision = policy.decide(facts)
    expect facts == known and decision.needed.all(fact => asked.has(fact))

    var everything = copy answers
    for fact, holds in given { everything[fact] = holds }
    full = policy.decide(everything)
    expect decision.verdict == full.verdict and decision.duties == full.duties
  }
}
