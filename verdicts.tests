// Examples of deciding: the verdict, the duties, the missing facts and the steps of the trace.

import ./tests/helpers { accept_if, decided, gathered, given, group, pending, reject_if, rule }

test "a rule gives its effect only if its condition holds" {
  expect decided(accept_if("yes")).verdict == :accept
  expect decided(reject_if("yes")).verdict == :reject
  expect decided(accept_if("no")).verdict == :not_applicable
  expect decided(reject_if("no")).verdict == :not_applicable
}

test "a rule that can't be evaluated remembers its effect" {
  expect decided(accept_if("gap")).verdict == :undetermined(:might_accept)
  expect decided(reject_if("gap")).verdict == :undetermined(:might_reject)
}

test "a possible rejection in a nested group keeps the top from accepting" {
  inner = group("inner", each(Method.all), none, [accept_if("no"), reject_if("gap")])
  decision = decided(group("top", :rejection_first, none, [accept_if("yes"), inner]))
  expect decision.verdict == :undetermined(:might_do_either)
  expect decision.missing == ["gap"]
}

test "a rejection behind an undetermined exception keeps the top from accepting" {
  inner = group("inner", :first_applicable, none, [accept_if("gap"), reject_if("yes")])
  expect decided(group("top", :rejection_first, none, [accept_if("yes"), inner])).verdict
    == :undetermined(:might_do_either)
}

test "a possible rejection that its own group overrules doesn't block the top" {
  inner = group("inner", :acceptance_first, none, [reject_if("gap"), accept_if("yes")])
  expect decided(group("top", :rejection_first, none, [inner])).verdict == :accept
}

test "an accept that's only possible doesn't overrule a possible rejection" {
  inner = group("inner", each(Method.all), none, [accept_if("other_gap"), reject_if("gap")])
  outer = group("outer", each(Method.all), none, [accept_if("other_gap"), inner])
  expect decided(group("top", :rejection_first, none, [accept_if("yes"), outer])).verdict
    == :undetermined(:might_do_either)
}

test "a first-applicable group overrules only the possible rejections after its accept" {
  ahead = group("ahead", :first_applicable, none, [reject_if("gap"), accept_if("yes")])
  behind = group("behind", :first_applicable, none, [accept_if("yes"), reject_if("gap")])
  expect decided(group("top", :rejection_first, none, [ahead])).verdict
    == :undetermined(:might_do_either)
  expect decided(group("top", :rejection_first, none, [behind])).verdict == :accept
}

test "missing facts are listed once each, in order, even if the verdict didn't need them" {
  members = [reject_if("yes"), accept_if("other_gap"), reject_if("gap"), reject_if("other_gap")]
  expect decided(group("top", each(Method.all), none, members)).missing == ["other_gap", "gap"]
}

test "every rule that agrees with a rejection-first or acceptance-first group gives its duties" {
  members = [
    accept_if("yes", ["thank"]),
    reject_if("yes", ["record", "notify"]),
    reject_if("no", ["never"]),
    reject_if("gap", ["in doubt"]),
    reject_if("yes", ["record"]),
    accept_if("yes", ["file"]),
  ]
  expect decided(group("top", :rejection_first, none, members)).duties
    == ["record", "notify", "record"]
  expect decided(group("top", :acceptance_first, none, members)).duties == ["thank", "file"]
}

test "all of nothing holds, any of nothing doesn't, and a shared duty is returned twice" {
  policy = group("top", :rejection_first, none, [
    rule("approved", :accept, :all_of([]), ["log"]),
    rule("flagged", :reject, :any_of([]), ["legal"]),
    rule("never", :reject, :all_of([:fact("a"), :negated(:always)]), ["warn"]),
    rule("clear", :accept, :negated(:any_of([])), ["log"]),
  ])
  expect gathered(policy, given(""), given("a")) == ("", given(""))

  decision = policy.decide(given(""))
  expect decision.verdict == :accept and decision.duties == ["log", "log"]
  expect decision.missing == [] and pending(decision) == [] and decision.needed == []
}

test "only the first applicable rule gives its duties, even if a later one agrees" {
  members = [accept_if("no", ["never"]), accept_if("yes", ["first"]), accept_if("yes", ["second"])]
  expect decided(group("top", :first_applicable, none, members)).duties == ["first"]
}

test "a rule that was overruled on the way up gives no duties, even if the top agrees with it" {
  overruled = group("overruled", :acceptance_first, none, [
    reject_if("yes", ["overruled"]),
    accept_if("yes", ["lost"]),
  ])
  decision =
    decided(group("top", :rejection_first, none, [overruled, reject_if("yes", ["record"])]))
  expect decision.verdict == :reject and decision.duties == ["record"]
}

test "an undetermined verdict has no duties" {
  method = each(Method.rejection_first, Method.first_applicable, Method.exactly_one)
  expect decided(group("top", method, none, [
    reject_if("gap", ["record"]),
    accept_if("yes", ["thank"]),
  ])).duties == []
}

test "an overlap that a fact could still resolve isn't a conflict" {
  decision = decided(group("top", :exactly_one, none, [accept_if("yes"), accept_if("gap")]))
  expect decision.trace[0].kind == :group(:exactly_one)
}

test "one possible rejection is noticed among 100,000 accepts" {
  var members = List.filled(100_000, accept_if("yes", ["thank"]))
  expect decided(group("top", :rejection_first, none, members)).duties.size == 100_000

  members.push(reject_if("gap"))
  decision = decided(group("top", :rejection_first, none, members))
  expect decision.verdict == :undetermined(:might_do_either) and decision.duties == []
}

test "a duty carries through 5,000 levels" {
  var policy = reject_if("yes", ["record"])
  for level in 0..5_000 {
    policy = group("deep", Method.all[level % 4], none, [accept_if("no"), policy])
  }

  decision = decided(policy)
  expect decision.verdict == :reject and decision.duties == ["record"]
  expect decision.trace.last()?.depth == 5_000
}

test "a fact is found and missed under 5,000 levels of condition" {
  var when = Condition<Text>.fact("gap")
  for level in 0..5_000 {
    when = match level % 4 {
      0 => :all_of([:fact("yes"), when])
      1 => :any_of([when, :fact("no")])
      else => :negated(when)
    }
  }

  policy = rule("deep", :reject, when)
  expect decided(policy).missing == ["gap"]
  expect policy.decide(policy.gather_facts(fact => fact != "no")).verdict == :reject
}
