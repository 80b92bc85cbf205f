// What a decision says is still open, and gathering only that. A fact is a letter, and a duty is a
// word.

import verdicts { Method }
import ./helpers { Sample, gathered, given, group, pending, rule }

test "an accept says which duty one more fact would add" {
  policy = group("top", :rejection_first, none, [
    rule("signed", :accept, :fact("s"), ["record"]),
    rule("export", :accept, :fact("x"), ["customs"]),
    rule("trusted", :accept, :fact("t")),
  ])
  early = policy.decide(given("s"))
  expect early.verdict == :accept and early.duties == ["record"] and early.missing == ["x", "t"]
  expect pending(early) == ["customs, export, accept"]
  expect early.needed == ["x"]

  late = policy.decide(given("s x"))
  expect late.verdict == :accept and late.duties == ["record", "customs"] and late.missing == ["t"]
  expect pending(late) == [] and late.needed == []
}

test "a reject blocks the accepts beside it, but another reject may still carry" {
  policy = group("top", :rejection_first, none, [
    rule("embargo", :reject, :fact("e"), ["legal"]),
    rule("signed", :accept, :fact("s"), ["record"]),
    group("inner", :acceptance_first, none, [
      rule("waiver", :accept, :fact("w"), ["log"]),
      rule("fee", :reject, :always, ["bill"]),
    ]),
  ])
  early = policy.decide(given("e"))
  expect early.verdict == :reject and early.duties == ["legal"] and early.missing == ["s", "w"]
  expect pending(early) == ["bill, fee, reject"]
  expect early.needed == ["w"]

  late = policy.decide(given("e w"))
  expect late.verdict == :reject and late.duties == ["legal"] and late.missing == ["s"]
  expect pending(late) == [] and late.needed == []
}

test "a first-applicable group is open up to its first accept or reject" {
  policy = group("top", :rejection_first, none, [
    rule("open", :accept, :always),
    group("inner", :first_applicable, none, [
      rule("urgent", :accept, :fact("u"), ["page"]),
      rule("routine", :accept, :always, ["queue"]),
      rule("late", :reject, :fact("z"), ["warn"]),
    ]),
  ])
  decision = policy.decide(given(""))
  expect decision.verdict == :accept and decision.duties == [] and decision.missing == ["u", "z"]
  expect pending(decision) == ["page, urgent, accept", "queue, routine, accept"]
  expect decision.needed == ["u"]
}

test "an undetermined verdict has the duties of both outcomes pending" {
  policy = group("top", :rejection_first, none, [
    rule("signed", :accept, :fact("s"), ["record"]),
    rule("embargo", :reject, :fact("e"), ["legal"]),
  ])
  decision = policy.decide(given("s"))
  expect decision.verdict == :undetermined(:might_do_either) and decision.duties == []
  expect pending(decision) == ["record, signed, accept", "legal, embargo, reject"]
  expect decision.needed == ["e"]
}

test "an exactly-one group is open until two members apply" {
  policy = group("top", :exactly_one, none, [
    rule("first", :accept, :fact("a"), ["one"]),
    rule("second", :accept, :fact("b"), ["two"]),
    rule("third", :reject, :fact("c"), ["three"]),
  ])
  early = policy.decide(given("a"))
  expect early.verdict == :undetermined(:might_do_either)
  expect pending(early) == ["one, first, accept"]
  expect early.needed == ["b", "c"]

  late = policy.decide(given("a b"))
  expect late.verdict == :undetermined(:might_do_either) and late.missing == ["c"]
  expect pending(late) == [] and late.needed == []
}

test "a pending duty is listed each time that a rule has it" {
  twice = rule("twice", :reject, :fact("a"), ["log", "bill", "log"])
  once: List<Text> = ["log, twice, reject", "bill, twice, reject", "log, twice, reject"]
  expect pending(twice.decide(given(""))) == once
  expect pending(group("top", each(Method.all), none, [twice, twice]).decide(given("")))
    == once + once
  expect pending(twice.decide(given("", "a"))) == []
}

test "needed facts are in the order of the rules that matter, and of the parts that are open" {
  policy = group("top", :rejection_first, none, [
    rule("open", :accept, :always),
    rule("idle", :accept, :all_of([:fact("c"), :fact("b")])),
    rule("owing", :accept, :any_of([:all_of([:fact("b"), :fact("no")]), :fact("a"), :fact("b")]), [
      "log",
    ]),
    rule("again", :accept, :all_of([:fact("a"), :fact("c")]), ["log"]),
  ])
  decision = policy.decide(given("", "no"))
  expect decision.missing == ["c", "b", "a"] and decision.needed == ["a", "b", "c"]
}

test "a duty can stay pending in a final decision, behind a conflict that no fact can settle" {
  clash =
    group("clash", :exactly_one, none, [rule("a", :accept, :always), rule("b", :accept, :always)])
  decision = group("top", :rejection_first, none, [clash, rule("open", :accept, :always, ["log"])])
    .decide(given(""))
  expect pending(decision) == ["log, open, accept"] and decision.needed == []
}

fn claims_policy() -> Sample {
  group("top", :rejection_first, none, [
    rule("both", :reject, :all_of([:fact("a"), :fact("b")])),
    rule("claim", :reject, :fact("c"), ["legal"]),
    rule("signed", :accept, :fact("d"), ["record"]),
    rule("expired", :reject, :fact("e")),
  ])
}

test "gathering stops once nothing is needed" {
  (asked, facts) = gathered(claims_policy(), given(""), given("b c d e", "a"))
  expect asked == "a c" and facts == given("c", "a")

  decision = claims_policy().decide(facts)
  expect decision.verdict == :reject and decision.duties == ["legal"]
  expect decision.missing == ["d", "e"] and pending(decision) == [] and decision.needed == []
}

test "gathering goes on past a fact that's unavailable" {
  (asked, facts) = gathered(claims_policy(), given(""), given("b d", "c e"))
  expect asked == "a b c d e" and facts == given("b d", "c e")

  decision = claims_policy().decide(facts)
  expect decision.verdict == :undetermined(:might_do_either)
  expect pending(decision) == ["record, signed, accept"] and decision.needed == ["a"]
}

test "gathering starts from the facts that I have" {
  (asked, facts) = gathered(claims_policy(), given("e"), given("", "c"))
  expect asked == "c" and facts == given("e", "c")

  decision = claims_policy().decide(facts)
  expect decision.verdict == :reject and decision.duties == []
}

test "gathering keeps a fact of mine that the policy doesn't mention" {
  expect gathered(claims_policy(), given("c z"), given("", "c z")) == ("", given("c z"))
}

data Outage { fact: Text }

test "gathering fails with the lookup, and asks no more" {
  var asked = List<Text>()
  expect claims_policy().gather_needed_facts(given(""), fact => {
    asked.push(fact)
    if fact == "b" { fail Outage { fact } }
    true
  }) fails Outage { fact: "b" }

  expect asked == ["a", "b"]
}

test "an answer that settles a later rule spares the lookups before it" {
  policy = group("top", :rejection_first, none, [
    rule("both", :accept, :all_of([:fact("a"), :fact("b")]), ["record"]),
    rule("signed", :accept, :fact("c"), ["record"]),
    rule("embargo", :reject, :fact("a")),
  ])
  expect gathered(policy, given(""), given("a b c")).0 == "a"
}

test "100,000 rules that each need a fact of their own are gathered only up to the first accept" {
  set_time_limit(120s)
  members = List.filled_by(100_000, at => rule("rule", :accept, :fact("{at}")))
  policy = group("top", :acceptance_first, none, members)
  first_true = each(0, 99_999)
  var asked = 0
  facts = policy.gather_needed_facts(given(""), fact => {
    expect fact == "{asked}"
    asked += 1
    asked > first_true
  })

  expect asked == first_true + 1
  decision = policy.decide(facts)
  expect decision.verdict == :accept and pending(decision) == [] and decision.needed == []
}
