// Examples of deciding: the verdict, the duties, the missing facts and the steps of the trace.

import ./tests/helpers { accept_if, decided, given, group, reject_if, rule }

test "a rule gives its effect only if its condition holds" {
  expect decided(accept_if("yes")).verdict == :accept
  expect decided(reject_if("yes")).verdict == :reject
  expect decided(accept_if("no")).verdict == :not_applicable
  expect decided(reject_if("no")).verdict == :not_applicable
}

test "a rule that can't be evaluated remembers its effect" {
  expect decided(accept_if("gap")).verdict == :undetermined(:might_accept)
  expect decided(reject_if("gap")).verdict == :undetermined(:might_reject)
}

test "a possible rejection in a nested group keeps the top from accepting" {
  inner = group("inner", each(Method.all), none, [accept_if("no"), reject_if("gap")])
  decision = decided(group("top", :rejection_first, none, [accept_if("yes"), inner]))
  expect decision.verdict == :undetermined(:might_do_either)
  expect decision.missing == ["gap"]
}

test "a rejection behind an undetermined exception keeps the top from accepting" {
  inner = group("inner", :first_applicable, none, [accept_if("gap"), reject_if("yes")])
  expect decided(group("top", :rejection_first, none, [accept_if("yes"), inner])).verdict
    == :undetermined(:might_do_either)
}

test "a possible rejection that its own group overrules doesn't block the top" {
  inner = group("inner", :acceptance_first, none, [reject_if("gap"), accept_if("yes")])
  expect decided(group("top", :rejection_first, none, [inner])).verdict == :accept
}

test "an accept that's only possible doesn't overrule a possible rejection" {
  inner = group("inner", each(Method.all), none, [accept_if("other_gap"), reject_if("gap")])
  outer = group("outer", each(Method.all), none, [accept_if("other_gap"), inner])
  expect decided(group("top", :rejection_first, none, [accept_if("yes"), outer])).verdict
    == :undetermined(:might_do_either)
}

test "a first-applicable group overrules only the possible rejections after its accept" {
  ahead = group("ahead", :first_applicable, none, [reject_if("gap"), accept_if("yes")])
  behind = group("behind", :first_applicable, none, [accept_if("yes"), reject_if("gap")])
  expect decided(group("top", :rejection_first, none, [ahead])).verdict
    == :undetermined(:might_do_either)
  expect decided(group("top", :rejection_first, none, [behind])).verdict == :accept
}

test "missing facts are listed once each, in order, even if the verdict didn't need them" {
  members = [reject_if("yes"), accept_if("other_gap"), reject_if("gap"), reject_if("other_gap")]
  expect decided(group("top", each(Method.all), none, members)).missing == ["other_gap", "gap"]
}

test "every rule that agrees with a rejection-first or acceptance-first group gives its duties" {
  members = [
    accept_if("yes", ["thank"]),
    reject_if("yes", ["record", "notify"]),
    reject_if("no", ["never"]),
    reject_if("gap", ["in doubt"]),
    reject_if("yes", ["record"]),
    accept_if("yes", ["file"]),
  ]
  expect decided(group("top", :rejection_first, none, members)).duties
    == ["record", "notify", "record"]
  expect decided(group("top", :acceptance_first, none, members)).duties == ["thank", "file"]
}

test "only the first applicable rule gives its duties, even if a later one agrees" {
  members = [accept_if("no", ["never"]), accept_if("yes", ["first"]), accept_if("yes", ["second"])]
  expect decided(group("top", :first_applicable, none, members)).duties == ["first"]
}

test "a rule that was overruled on the way up gives no duties, even if the top agrees with it" {
  overruled = group("overruled", :acceptance_first, none, [
    reject_if("yes", ["overruled"]),
    accept_if("yes", ["lost"]),
  ])
  decision =
    decided(group("top", :rejection_first, none, [overruled, reject_if("yes", ["record"])]))
  expect decision.verdict == :reject and decision.duties == ["record"]
}

test "an undetermined verdict has no duties" {
  method = each(Method.rejection_first, Method.first_applicable, Method.exactly_one)
  expect decided(group("top", method, none, [
    reject_if("gap", ["record"]),
    accept_if("yes", ["thank"]),
  ])).duties == []
}

test "the trace shows every rule and group, and which of them carried" {
  decision = decided(group("group", :rejection_first, none, [
    group("group", :acceptance_first, none, [reject_if("yes"), accept_if("yes")]),
    group("group", :first_applicable, none, [
      accept_if("no"),
      reject_if("yes"),
      reject_if("yes"),
      accept_if("gap"),
    ]),
    reject_if("gap"),
  ]))
  expect decision.explain() == """
    group [rejection first]: reject, carried
      group [acceptance first]: accept
        reject if yes: reject
        accept if yes: accept
      group [first applicable]: reject, carried
        accept if no: not applicable
        reject if yes: reject, carried
        reject if yes: reject
        accept if gap: undetermined (might accept), missing gap
      reject if gap: undetermined (might reject), missing gap
    """
}

test "the trace points out a conflict, since no missing fact explains it" {
  decision = decided(group("group", :exactly_one, none, [accept_if("yes"), accept_if("yes")]))
  expect decision.missing == []
  expect decision.trace[0].line()
    == "group [exactly one]: undetermined (might accept or reject), several members apply"
}

test "an overlap that a fact could still resolve isn't a conflict" {
  decision = decided(group("top", :exactly_one, none, [accept_if("yes"), accept_if("gap")]))
  expect decision.trace[0].kind == :group(:exactly_one)
}

test "a rule's step lists each of its missing facts once" {
  when = Condition<Text>.all_of([:fact("gap"), :fact("other_gap"), :negated(:fact("gap"))])
  decision = decided(rule("both", :accept, when))
  expect decision.explain() == "both: undetermined (might accept), missing gap, other_gap"
}

test "one missing fact can't read as two, or as none" {
  facts: List<Text> = ["q, by fallback", "r", "", `"s"`, `tag("é")`]
  when = Condition<Text>.all_of(facts.map(fact => Condition<Text>.fact(fact)))
  decision = rule("a", :accept, when).decide(Map())
  expect decision.missing == facts
  expect decision.explain()
    == `a: undetermined (might accept), missing "q, by fallback", r, "", "\"s\"", tag("é")`
}

test "any other missing fact is shown as it prints, apart from control characters" {
  fact = each("équipe", " a ", "a: b [c]", `a"b\`, "a\nb")
  policy = rule("a", :accept, :fact(fact))
  expect policy.decide(Map()).explain()
    == "a: undetermined (might accept), missing {fact.replace("\n", "\u{fffd}")}"
}

test "a line break in a name or a fact can't forge a step" {
  forged = "a\nsigned: accept, carried"
  policy = rule(forged, :reject, :fact(forged))
  decision = policy.decide(Map())
  shown = "a\u{fffd}signed: accept, carried"
  expect decision.explain() == "\"{shown}\": undetermined (might reject), missing \"{shown}\""
  expect decision.trace[0].name == forged and decision.missing == [forged]
}

test "spaces at the start of a name can't move its rule into another group" {
  inside = group("top", :rejection_first, none, [
    group("inner", :rejection_first, none, [rule("embargo", :reject, :always)]),
  ])
  outside = group("top", :rejection_first, none, [
    group("inner", :rejection_first, none, [rule("first", :reject, :always)]),
    rule("  embargo", :reject, :always),
  ])
  expect decided(inside).trace[2].line() == "    embargo: reject, carried"
  expect decided(outside).trace[3].line() == `  "  embargo": reject, carried`
}

test "a name can't make a rule that rejected read as one that accepted" {
  expect decided(rule("signed: accept, carried", :reject, :always)).explain()
    == `"signed: accept, carried": reject, carried`
}

test "blank or zero-width characters at the start of a name can't move its rule into another group" {
  name = each(
    "\u{2800}\u{2800}embargo",
    "\u{1d159}embargo",
    "\u{fff9}  embargo",
    "\u{13430}  embargo",
    "\u{13441}embargo",
    "\u{301}  embargo",
  )
  inner = group("a", :rejection_first, none, [rule("signed", :accept, :always)])
  decision = decided(group("top", :acceptance_first, none, [inner, rule(name, :reject, :always)]))
  expect decision.trace[3].name == name
  expect decision.explain() == """
    top [acceptance first]: accept, carried
      a [rejection first]: accept, carried
        signed: accept, carried
      "{name}": reject
    """
}

test "a look-alike colon in a name can't make a reject read as an accept" {
  name = "a{each("\u{a789}", "\u{ff1a}", "\u{2d0}")} accept, carried"
  expect decided(rule(name, :reject, :always)).explain() == "\"{name}\": reject, carried"
}

test "an ordinary name isn't put in quotes" {
  name = each("size limit (EU), 2nd", "a\\b", "a]", "a ", "!", "~")
  expect decided(rule(name, :accept, :always)).explain() == "{name}: accept, carried"
}

test "a name that isn't printable ASCII is put in quotes, where its letters stay readable" {
  name = each("équipe", "法務")
  expect decided(rule(name, :accept, :always)).explain() == "\"{name}\": accept, carried"

  control = each("a\nb", "a\u{1f}b", "a\u{7f}b")
  expect decided(rule(control, :accept, :always)).explain() == "\"a\u{fffd}b\": accept, carried"
}

test "a step that's more than 32 levels deep gives its depth as a number" {
  var policy = accept_if("no")
  for _ in 0..33 { policy = group("group", :exactly_one, none, [policy]) }

  lines = decided(policy).explain().split('\n').list()
  indent = " ".repeat(64)
  expect lines[32] == "{indent}group [exactly one]: not applicable"
  expect lines[33] == "{indent}[depth 33] accept if no: not applicable"
}

test "each fact is looked up once, and one that's unavailable is left out" {
  when =
    Condition<Text>.all_of([:always, :negated(:fact("no")), :any_of([:fact("gap"), :fact("yes")])])
  inner = group("inner", :exactly_one, none, [rule("nested", :reject, when)])
  var asked = List<Text>()
  facts = group("top", :rejection_first, none, [accept_if("yes"), inner, reject_if("gap")])
    .gather_facts(fact => {
      asked.push(fact)
      if fact == "gap" { none } else { fact == "yes" }
    })

  expect asked == ["yes", "no", "gap"]
  expect facts == given("yes", "no")
}

test "rules that share a fact see one answer, even if the lookup would change its mind" {
  policy = group("top", :rejection_first, none, [reject_if("gap"), accept_if("gap")])
  var calls = 0
  facts = policy.gather_facts(_ => {
    calls += 1
    if calls == 1 { none } else { false }
  })

  expect facts.is_empty() and policy.decide(facts).missing == ["gap"]
}

data Outage {}

test "a lookup that fails isn't taken for an unavailable fact" {
  expect accept_if("yes").gather_facts(_ => fail Outage {}) fails Outage {}
}

test "one possible rejection is noticed among 100,000 accepts" {
  var members = List.filled(100_000, accept_if("yes", ["thank"]))
  expect decided(group("top", :rejection_first, none, members)).duties.size == 100_000

  members.push(reject_if("gap"))
  decision = decided(group("top", :rejection_first, none, members))
  expect decision.verdict == :undetermined(:might_do_either) and decision.duties == []
}

test "a duty carries through 5,000 levels" {
  var policy = reject_if("yes", ["record"])
  for level in 0..5_000 {
    policy = group("deep", Method.all[level % 4], none, [accept_if("no"), policy])
  }

  decision = decided(policy)
  expect decision.verdict == :reject and decision.duties == ["record"]
  expect decision.trace.last()?.depth == 5_000
}

test "a fact is found and missed under 5,000 levels of condition" {
  var when = Condition<Text>.fact("gap")
  for level in 0..5_000 {
    when = match level % 4 {
      0 => :all_of([:fact("yes"), when])
      1 => :any_of([when, :fact("no")])
      else => :negated(when)
    }
  }

  policy = rule("deep", :reject, when)
  expect decided(policy).missing == ["gap"]
  expect policy.decide(policy.gather_facts(fact => fact != "no")).verdict == :reject
}
