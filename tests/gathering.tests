// Compares gathering with deciding again after each answer. Generated policies are small and have
// few facts, so these are built from a seed, to have many answers that each change something.

import random
import verdicts { Condition, Effect, Group, Method, Policy, Rule }

type Sample = Policy<Int, Int>

fn random_condition(edit rng: random.Rng, fact_count: Int, depth: Int) -> Condition<Int> {
  kind = if depth == 0 { 0 } else { rng.below(10) }
  if kind < 5 { return :fact(rng.below(fact_count)) }
  if kind == 5 { return :always }
  if kind == 6 {
    return :negated(random_condition(edit rng, fact_count, depth - 1))
  }

  parts = List.filled_by(rng.below(4), _ => random_condition(edit rng, fact_count, depth - 1))
  if rng.below(2) == 0 { :all_of(parts) } else { :any_of(parts) }
}

fn random_policy(edit rng: random.Rng, fact_count: Int, depth: Int) -> Sample {
  if depth == 0 or rng.below(4) == 0 {
    effect = Effect.all[rng.below(2)]
    when = random_condition(edit rng, fact_count, 3)
    duties = List.filled_by(rng.below(2), _ => rng.below(1_000))
    return :rule(Rule { name: "rule", effect, when, duties })
  }

  members = List.filled_by(rng.below(5), _ => random_policy(edit rng, fact_count, depth - 1))
  :group(Group { name: "group", method: Method.all[rng.below(4)], members })
}

// Gives about two groups in three a fallback.
fn with_fallbacks(edit rng: random.Rng, policy: Sample) -> Sample {
  :group(group) = policy else return policy
  members = group.members.map(member => with_fallbacks(edit rng, member))
  :group(Group { ..group, members, fallback: Effect.all.get(rng.below(3)) })
}

fn random_facts(edit rng: random.Rng, fact_count: Int, percent_known: Int) -> Map<Int, Bool> {
  var facts = Map<Int, Bool>()
  for fact in 0..fact_count {
    if rng.below(100) < percent_known { facts[fact] = rng.below(2) == 0 }
  }

  facts
}

test "each question is the first needed fact that's left, and nothing is lost by stopping" {
  set_time_limit(120s)
  fact_count = each(4, 12, 60)
  has_fallbacks = each(false, true)
  var rng = random.new(u64(fact_count))
  for _ in 0..2_000 {
    var policy = random_policy(edit rng, fact_count, 4)
    if has_fallbacks { policy = with_fallbacks(edit rng, policy) }
    given = random_facts(edit rng, fact_count, 15)
    answers = random_facts(edit rng, fact_count, 85)

    var known = copy given, asked = Set<Int>()
    facts = policy.gather_needed_facts(given, fact => {
      expect policy.decide(known).needed.first_where(other => not asked.has(other)) == fact
      asked.add(fact)
      if answers.get(fact) is some(holds) { known[fact] = holds }
      answers.get(fact)
    })

    decision = policy.decide(facts)
    expect facts == known and decision.needed.all(fact => asked.has(fact))

    var everything = copy answers
    for fact, holds in given { everything[fact] = holds }
    full = policy.decide(everything)
    expect decision.verdict == full.verdict and decision.duties == full.duties
  }
}
