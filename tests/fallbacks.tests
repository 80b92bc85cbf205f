// Groups that fall back on accept or reject. A fact is a letter, and a duty is a word.

import verdicts { Effect, Method }
import ./helpers { Sample, gathered, given, group, pending, rule }

fn release() -> Sample {
  group("release", :rejection_first, :accept, [rule("embargo", :reject, :fact("e"), ["legal"])])
}

test "a group falls back when its rules are silent" {
  decision = release().decide(given("", "e"))
  expect decision.verdict == :accept and decision.duties == [] and decision.missing == []
  expect pending(decision) == [] and decision.needed == []
  expect decision.trace.map(step => step.fell_back) == [true, false]
  expect decision.explain() == """
    release [rejection first]: accept, carried, by fallback
      embargo: not applicable
    """
}

test "a rule that applies comes before the fallback" {
  decision = release().decide(given("e"))
  expect decision.verdict == :reject and decision.duties == ["legal"]
  expect decision.explain().lines()[0] == "release [rejection first]: reject, carried"
}

test "an empty group gives its fallback, and no duties" {
  method = each(Method.all)
  fallbacks: List<Effect?> = [:accept, :reject, none]
  decisions = fallbacks.map(fallback => group("empty", method, fallback, []).decide(given("")))
  expect decisions.map(decision => decision.verdict) == [:accept, :reject, :not_applicable]
  expect decisions.all(decision => decision.duties == [])
}

test "a fallback reject overrules another team's accept, and blocks its duties" {
  policy = group("top", :rejection_first, none, [
    rule("signed", :accept, :fact("s"), ["record"]),
    rule("export", :accept, :fact("x"), ["customs"]),
    group("licence", :acceptance_first, :reject, [rule("open", :accept, :fact("o"), ["credit"])]),
  ])
  closed = policy.decide(given("s", "o"))
  expect closed.verdict == :reject and closed.duties == [] and closed.missing == ["x"]
  expect pending(closed) == [] and closed.needed == []

  open = policy.decide(given("s o"))
  expect open.verdict == :accept and open.duties == ["record", "credit"]
  expect pending(open) == ["customs, export, accept"] and open.needed == ["x"]
}

test "a fallback wins a first-applicable group" {
  policy = group("top", :first_applicable, none, [
    group("storage", :first_applicable, :accept, [rule("size", :reject, :fact("b"), ["warn"])]),
    rule("late", :reject, :fact("z"), ["notify"]),
  ])
  decision = policy.decide(given("", "b"))
  expect decision.verdict == :accept and decision.duties == [] and decision.missing == ["z"]
  expect pending(decision) == [] and decision.needed == []
  expect gathered(policy, given("", "b"), given("z")) == ("", given("", "b"))
}

fn team() -> Sample {
  group("team", :rejection_first, :accept, [rule("size", :reject, :fact("b"), ["warn"])])
}

fn embargo() -> Sample { rule("embargo", :reject, :always, ["legal"]) }

test "an embargo after a member with a fallback doesn't count in a first-applicable group" {
  decision = group("top", :first_applicable, none, [team(), embargo()]).decide(given("", "b"))
  expect decision.verdict == :accept and decision.duties == []
  expect pending(decision) == [] and decision.needed == []
}

test "an embargo counts if it comes first, or if the group is rejection first" {
  policy = each(
    group("top", :first_applicable, none, [embargo(), team()]),
    group("top", :rejection_first, none, [team(), embargo()]),
  )
  decision = policy.decide(given("", "b"))
  expect decision.verdict == :reject and decision.duties == ["legal"]
}

test "a fallback accept overrules an embargo in an acceptance-first group" {
  policy = group("top", :acceptance_first, none, [embargo(), team()])
  early = policy.decide(given(""))
  expect early.verdict == :undetermined(:might_do_either) and early.needed == ["b"]
  expect pending(early) == ["legal, embargo, reject", "warn, size, reject"]

  small = policy.decide(given("", "b"))
  expect small.verdict == :accept and small.duties == []
  expect pending(small) == [] and small.needed == []

  large = policy.decide(given("b"))
  expect large.verdict == :reject and large.duties == ["legal", "warn"]
}

test "gathering may look up the facts of a member that a fallback shuts out" {
  policy =
    group("top", :first_applicable, none, [team(), rule("late", :reject, :fact("z"), ["notify"])])
  expect gathered(policy, given(""), given("z")) == ("b z", given("z"))
}

test "a fallback counts as a member that applies in an exactly-one group" {
  policy = group("route", :exactly_one, :reject, [
    rule("first", :accept, :always, ["one"]),
    group("rest", :rejection_first, :accept, []),
  ])
  decision = policy.decide(given(""))
  expect decision.verdict == :undetermined(:might_do_either) and decision.duties == []
  expect pending(decision) == [] and decision.needed == []
  expect decision.explain() == """
    route [exactly one]: undetermined (might accept or reject), several members apply
      first: accept
      rest [rejection first]: accept, by fallback
    """
}

test "an inner fallback can be overruled by a rule, but not by an outer fallback" {
  policy = group("entry", :acceptance_first, :accept, [
    rule("waiver", :accept, :fact("w"), ["log"]),
    group("checks", :rejection_first, :reject, [rule("signed", :accept, :fact("s"), ["record"])]),
  ])
  waived = policy.decide(given("w", "s"))
  expect waived.verdict == :accept and waived.duties == ["log"]
  expect waived.explain().lines()[2] == "  checks [rejection first]: reject, by fallback"

  refused = policy.decide(given("", "w s"))
  expect refused.verdict == :reject and refused.duties == []
  expect refused.explain() == """
    entry [acceptance first]: reject, carried
      waiver: not applicable
      checks [rejection first]: reject, carried, by fallback
        signed: not applicable
    """
}

test "a fallback doesn't accept while an embargo can't be checked" {
  decision = release().decide(given(""))
  expect decision.verdict == :undetermined(:might_do_either)
  expect pending(decision) == ["legal, embargo, reject"] and decision.needed == ["e"]
  expect decision.trace[0].line()
    == "release [rejection first]: undetermined (might accept or reject)"
  expect gathered(release(), given(""), given("e")) == ("e", given("e"))
}

test "a fallback that may yet reject keeps the top from accepting" {
  policy = group("top", :rejection_first, none, [
    rule("signed", :accept, :fact("s")),
    group("licence", each(Method.all), :reject, [rule("open", :accept, :fact("o"))]),
  ])
  decision = policy.decide(given("s"))
  expect decision.verdict == :undetermined(:might_do_either) and decision.needed == ["o"]
}

test "a group falls back past rules that could only agree, and needs just those with duties" {
  effect = each(Effect.all)
  policy = group("top", each(Method.rejection_first, Method.acceptance_first), effect, [
    rule("idle", effect, :fact("a")),
    rule("owing", effect, :fact("b"), ["log"]),
  ])
  decision = policy.decide(given(""))
  expect decision.verdict == effect.verdict() and decision.duties == []
  expect pending(decision) == ["log, owing, {effect}"] and decision.needed == ["b"]
  expect decision.trace[0].fell_back
  expect gathered(policy, given(""), given("a b")) == ("b", given("b"))
}

test "a first-applicable group doesn't give a fallback that one more fact would take back" {
  policy = group("top", :first_applicable, :accept, [
    rule("one", :accept, :fact("a")),
    rule("two", :accept, :fact("b")),
  ])
  expect policy.decide(given("")).verdict == :undetermined(:might_accept)
  expect policy.decide(given("b")).verdict == :undetermined(:might_accept)
  expect policy.decide(given("", "a")).verdict == :accept
  expect gathered(policy, given(""), given("b", "a")) == ("a", given("", "a"))
}

test "an exactly-one group falls back only once its members can't conflict" {
  policy = group("route", :exactly_one, :reject, [
    rule("air", :reject, :fact("a")),
    rule("sea", :reject, :fact("s")),
  ])
  early = policy.decide(given(""))
  expect early.verdict == :undetermined(:might_do_either) and early.needed == ["a", "s"]

  expect gathered(policy, given(""), given("s", "a")) == ("a", given("", "a"))
  by_sea = policy.decide(given("", "a"))
  expect by_sea.verdict == :reject and by_sea.trace[0].fell_back
  expect by_sea.missing == ["s"] and by_sea.needed == []

  expect gathered(policy, given(""), given("a s")) == ("a s", given("a s"))
  both = policy.decide(given("a s"))
  expect both.verdict == :undetermined(:might_do_either) and both.needed == []
  expect both.trace[0].kind == :conflict and not both.trace[0].fell_back
}

test "a fallback doesn't hide a conflict below it" {
  clash = group("clash", :exactly_one, none, [
    rule("one", :accept, :fact("a")),
    rule("two", :reject, :fact("a")),
  ])
  decision = group("top", each(Method.all), each(Effect.all), [clash]).decide(given("a"))
  expect decision.verdict == :undetermined(:might_do_either) and decision.needed == []
}

test "a group doesn't fall back on reject while a member might accept" {
  policy =
    group("licence", :acceptance_first, :reject, [rule("open", :accept, :fact("o"), ["credit"])])
  decision = policy.decide(given(""))
  expect decision.verdict == :undetermined(:might_do_either) and decision.duties == []
  expect decision.needed == ["o"] and not decision.trace[0].fell_back
}

test "a group doesn't fall back over a conflict, even if all of its rules agree with the fallback" {
  clash = group("clash", :exactly_one, none, [
    rule("first", :reject, :always, ["one"]),
    rule("second", :reject, :always, ["two"]),
  ])
  decision = group("top", :rejection_first, :reject, [clash]).decide(given(""))
  expect decision.verdict == :undetermined(:might_do_either) and decision.duties == []
  expect pending(decision) == [] and decision.needed == [] and not decision.trace[0].fell_back
}
