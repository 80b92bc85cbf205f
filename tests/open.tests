// What a decision says is still open. A fact is a letter, and a duty is a word.

import verdicts { Method }
import ./helpers { gathered, given, group, pending, rule }

test "an accept says which duty one more fact would add" {
  policy = group("top", :rejection_first, none, [
    rule("signed", :accept, :fact("s"), ["record"]),
    rule("export", :accept, :fact("x"), ["customs"]),
    rule("trusted", :accept, :fact("t")),
  ])
  early = policy.decide(given("s"))
  expect early.verdict == :accept and early.duties == ["record"] and early.missing == ["x", "t"]
  expect pending(early) == ["customs, export, accept"]
  expect early.needed == ["x"]

  late = policy.decide(given("s x"))
  expect late.verdict == :accept and late.duties == ["record", "customs"] and late.missing == ["t"]
  expect pending(late) == [] and late.needed == []
}

test "a reject blocks the accepts beside it, but another reject may still carry" {
  policy = group("top", :rejection_first, none, [
    rule("embargo", :reject, :fact("e"), ["legal"]),
    rule("signed", :accept, :fact("s"), ["record"]),
    group("inner", :acceptance_first, none, [
      rule("waiver", :accept, :fact("w"), ["log"]),
      rule("fee", :reject, :always, ["bill"]),
    ]),
  ])
  early = policy.decide(given("e"))
  expect early.verdict == :reject and early.duties == ["legal"] and early.missing == ["s", "w"]
  expect pending(early) == ["bill, fee, reject"]
  expect early.needed == ["w"]

  late = policy.decide(given("e w"))
  expect late.verdict == :reject and late.duties == ["legal"] and late.missing == ["s"]
  expect pending(late) == [] and late.needed == []
}

test "a first-applicable group is open up to its first accept or reject" {
  policy = group("top", :rejection_first, none, [
    rule("open", :accept, :always),
    group("inner", :first_applicable, none, [
      rule("urgent", :accept, :fact("u"), ["page"]),
      rule("routine", :accept, :always, ["queue"]),
      rule("late", :reject, :fact("z"), ["warn"]),
    ]),
  ])
  decision = policy.decide(given(""))
  expect decision.verdict == :accept and decision.duties == [] and decision.missing == ["u", "z"]
  expect pending(decision) == ["page, urgent, accept", "queue, routine, accept"]
  expect decision.needed == ["u"]
}

test "an undetermined verdict has the duties of both outcomes pending" {
  policy = group("top", :rejection_first, none, [
    rule("signed", :accept, :fact("s"), ["record"]),
    rule("embargo", :reject, :fact("e"), ["legal"]),
  ])
  decision = policy.decide(given("s"))
  expect decision.verdict == :undetermined(:might_do_either) and decision.duties == []
  expect pending(decision) == ["record, signed, accept", "legal, embargo, reject"]
  expect decision.needed == ["e"]
}

test "an exactly-one group is open until two members apply" {
  policy = group("top", :exactly_one, none, [
    rule("first", :accept, :fact("a"), ["one"]),
    rule("second", :accept, :fact("b"), ["two"]),
    rule("third", :reject, :fact("c"), ["three"]),
  ])
  early = policy.decide(given("a"))
  expect early.verdict == :undetermined(:might_do_either)
  expect pending(early) == ["one, first, accept"]
  expect early.needed == ["b", "c"]

  late = policy.decide(given("a b"))
  expect late.verdict == :undetermined(:might_do_either) and late.missing == ["c"]
  expect pending(late) == [] and late.needed == []
}

test "a pending duty is listed each time that a rule has it" {
  twice = rule("twice", :reject, :fact("a"), ["log", "bill", "log"])
  once: List<Text> = ["log, twice, reject", "bill, twice, reject", "log, twice, reject"]
  expect pending(twice.decide(given(""))) == once
  expect pending(group("top", each(Method.all), none, [twice, twice]).decide(given("")))
    == once + once
  expect pending(twice.decide(given("", "a"))) == []
}

test "a fact or its negation is open until the fact is known" {
  policy = rule("either", :accept, :any_of([:fact("x"), :negated(:fact("x"))]), ["log"])
  early = policy.decide(given(""))
  expect early.verdict == :undetermined(:might_accept)
  expect early.missing == ["x"] and early.needed == ["x"]
  expect pending(early) == ["log, either, accept"]

  (asked, facts) = gathered(policy, given(""), given("", "x"))
  late = policy.decide(facts)
  expect asked == "x" and late.verdict == :accept and late.duties == ["log"]
}

test "two rules with one name and one duty are both pending, and only one of them carries" {
  policy = group("top", :first_applicable, none, [
    rule("check", :reject, :fact("m"), ["legal"]),
    rule("check", :reject, :always, ["legal"]),
  ])
  early = policy.decide(given(""))
  expect early.verdict == :undetermined(:might_reject) and early.duties == []
  expect pending(early) == ["legal, check, reject", "legal, check, reject"]
    and early.needed == ["m"]

  holds = each(true, false)
  late = policy.decide(if holds { given("m") } else { given("", "m") })
  expect late.verdict == :reject and late.duties == ["legal"]
  expect late.trace[1..].map(step => step.carried) == [holds, not holds]
}

test "needed facts are in the order of the rules that matter, and of the parts that are open" {
  policy = group("top", :rejection_first, none, [
    rule("open", :accept, :always),
    rule("idle", :accept, :all_of([:fact("c"), :fact("b")])),
    rule("owing", :accept, :any_of([:all_of([:fact("b"), :fact("no")]), :fact("a"), :fact("b")]), [
      "log",
    ]),
    rule("again", :accept, :all_of([:fact("a"), :fact("c")]), ["log"]),
  ])
  decision = policy.decide(given("", "no"))
  expect decision.missing == ["c", "b", "a"] and decision.needed == ["a", "b", "c"]
}

test "a duty can stay pending in a final decision, behind a conflict that no fact can settle" {
  clash =
    group("clash", :exactly_one, none, [rule("a", :accept, :always), rule("b", :accept, :always)])
  decision = group("top", :rejection_first, none, [clash, rule("open", :accept, :always, ["log"])])
    .decide(given(""))
  expect pending(decision) == ["log, open, accept"] and decision.needed == []
}
