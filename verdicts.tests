// Each question's name says how `decided` answers it.
type Question = yes | no | gap | other_gap
type Sample = Policy<Question, Text>

fn decided(policy: Sample) -> Decision<Question, Text> {
  policy.decide(Map.of_pairs([(Question.yes, true), (Question.no, false)]))
}

fn accept_if(question: Question, take duties: List<Text> = []) -> Sample {
  :rule(Rule { name: "accept if {question}", effect: :accept, when: :fact(question), duties })
}

fn reject_if(question: Question, take duties: List<Text> = []) -> Sample {
  :rule(Rule { name: "reject if {question}", effect: :reject, when: :fact(question), duties })
}

fn group(method: Method, take members: List<Sample>) -> Sample {
  :group(Group { name: "group", method, members })
}

test "a rule gives its effect only if its condition holds" {
  expect decided(accept_if(:yes)).verdict == :accept
  expect decided(reject_if(:yes)).verdict == :reject
  expect decided(accept_if(:no)).verdict == :not_applicable
  expect decided(reject_if(:no)).verdict == :not_applicable
}

test "a rule that can't be evaluated remembers its effect" {
  expect decided(accept_if(:gap)).verdict == :undetermined(:might_accept)
  expect decided(reject_if(:gap)).verdict == :undetermined(:might_reject)
}

test "a possible rejection in a nested group keeps the top from accepting" {
  inner = group(each(Method.all), [accept_if(:no), reject_if(:gap)])
  decision = decided(group(:rejection_first, [accept_if(:yes), inner]))
  expect decision.verdict == :undetermined(:might_do_either)
  expect decision.missing == [:gap]
}

test "a rejection behind an undetermined exception keeps the top from accepting" {
  inner = group(:first_applicable, [accept_if(:gap), reject_if(:yes)])
  expect decided(group(:rejection_first, [accept_if(:yes), inner])).verdict
    == :undetermined(:might_do_either)
}

test "a possible rejection that its own group overrules doesn't block the top" {
  inner = group(:acceptance_first, [reject_if(:gap), accept_if(:yes)])
  expect decided(group(:rejection_first, [inner])).verdict == :accept
}

test "an accept that's only possible doesn't overrule a possible rejection" {
  inner = group(each(Method.all), [accept_if(:other_gap), reject_if(:gap)])
  outer = group(each(Method.all), [accept_if(:other_gap), inner])
  expect decided(group(:rejection_first, [accept_if(:yes), outer])).verdict
    == :undetermined(:might_do_either)
}

test "a first-applicable group overrules only the possible rejections after its accept" {
  ahead = group(:first_applicable, [reject_if(:gap), accept_if(:yes)])
  behind = group(:first_applicable, [accept_if(:yes), reject_if(:gap)])
  expect decided(group(:rejection_first, [ahead])).verdict == :undetermined(:might_do_either)
  expect decided(group(:rejection_first, [behind])).verdict == :accept
}

test "missing facts are listed once each, in order, even if the verdict didn't need them" {
  members: List<Sample> = [
    reject_if(:yes),
    accept_if(:other_gap),
    reject_if(:gap),
    reject_if(:other_gap),
  ]
  expect decided(group(each(Method.all), members)).missing == [:other_gap, :gap]
}

test "every rule that agrees with a rejection-first or acceptance-first group gives its duties" {
  members: List<Sample> = [
    accept_if(:yes, ["thank"]),
    reject_if(:yes, ["record", "notify"]),
    reject_if(:no, ["never"]),
    reject_if(:gap, ["in doubt"]),
    reject_if(:yes, ["record"]),
    accept_if(:yes, ["file"]),
  ]
  expect decided(group(:rejection_first, members)).duties == ["record", "notify", "record"]
  expect decided(group(:acceptance_first, members)).duties == ["thank", "file"]
}

test "only the first applicable rule gives its duties, even if a later one agrees" {
  members: List<Sample> = [
    accept_if(:no, ["never"]),
    accept_if(:yes, ["first"]),
    accept_if(:yes, ["second"]),
  ]
  expect decided(group(:first_applicable, members)).duties == ["first"]
}

test "a rule that was overruled on the way up gives no duties, even if the top agrees with it" {
  overruled = group(:acceptance_first, [reject_if(:yes, ["overruled"]), accept_if(:yes, ["lost"])])
  decision = decided(group(:rejection_first, [overruled, reject_if(:yes, ["record"])]))
  expect decision.verdict == :reject and decision.duties == ["record"]
}

test "an undetermined verdict has no duties" {
  method = each(Method.rejection_first, Method.first_applicable, Method.exactly_one)
  expect decided(group(method, [reject_if(:gap, ["record"]), accept_if(:yes, ["thank"])])).duties
    == []
}

test "the trace shows every rule and group, and which of them carried" {
  decision = decided(group(:rejection_first, [
    group(:acceptance_first, [reject_if(:yes), accept_if(:yes)]),
    group(:first_applicable, [accept_if(:no), reject_if(:yes), reject_if(:yes), accept_if(:gap)]),
    reject_if(:gap),
  ]))
  expect decision.explain() == """
    group [rejection first]: reject, carried
      group [acceptance first]: accept
        reject if yes: reject
        accept if yes: accept
      group [first applicable]: reject, carried
        accept if no: not applicable
        reject if yes: reject, carried
        reject if yes: reject
        accept if gap: undetermined (might accept), missing gap
      reject if gap: undetermined (might reject), missing gap
    """
}

test "the trace points out a conflict, since no missing fact explains it" {
  decision = decided(group(:exactly_one, [accept_if(:yes), accept_if(:yes)]))
  expect decision.missing == []
  expect decision.trace[0].line()
    == "group [exactly one]: undetermined (might accept or reject), several members apply"
}

test "an overlap that a fact could still resolve isn't a conflict" {
  decision = decided(group(:exactly_one, [accept_if(:yes), accept_if(:gap)]))
  expect decision.trace[0].kind == :group(:exactly_one)
}

test "a rule's step lists each of its missing facts once" {
  when = Condition<Question>.all_of([:fact(:gap), :fact(:other_gap), :negated(:fact(:gap))])
  decision = decided(:rule(Rule { name: "both", effect: :accept, when }))
  expect decision.explain() == "both: undetermined (might accept), missing gap, other_gap"
}

test "one missing fact can't read as two, or as none" {
  facts: List<Text> = ["q, by fallback", "r", "", `"s"`, `tag("é")`]
  when = Condition<Text>.all_of(facts.map(fact => Condition<Text>.fact(fact)))
  decision = Policy<Text, Int>.rule(Rule { name: "a", effect: :accept, when }).decide(Map())
  expect decision.missing == facts
  expect decision.explain()
    == `a: undetermined (might accept), missing "q, by fallback", r, "", "\"s\"", tag("é")`
}

test "any other missing fact is shown as it prints, apart from control characters" {
  fact = each("équipe", " a ", "a: b [c]", `a"b\`, "a\nb")
  policy = Policy<Text, Int>.rule(Rule { name: "a", effect: :accept, when: :fact(fact) })
  expect policy.decide(Map()).explain()
    == "a: undetermined (might accept), missing {fact.replace("\n", "\u{fffd}")}"
}

test "a line break in a name or a fact can't forge a step" {
  forged = "a\nsigned: accept, carried"
  policy = Policy<Text, Int>.rule(Rule { name: forged, effect: :reject, when: :fact(forged) })
  decision = policy.decide(Map())
  shown = "a\u{fffd}signed: accept, carried"
  expect decision.explain() == "\"{shown}\": undetermined (might reject), missing \"{shown}\""
  expect decision.trace[0].name == forged and decision.missing == [forged]
}

fn named(name: Str, effect: Effect) -> Sample { :rule(Rule { name, effect, when: :always }) }

test "spaces at the start of a name can't move its rule into another group" {
  inside = group(:rejection_first, [group(:rejection_first, [named("embargo", :reject)])])
  outside = group(:rejection_first, [
    group(:rejection_first, [named("first", :reject)]),
    named("  embargo", :reject),
  ])
  expect decided(inside).trace[2].line() == "    embargo: reject, carried"
  expect decided(outside).trace[3].line() == `  "  embargo": reject, carried`
}

test "a name can't make a rule that rejected read as one that accepted" {
  expect decided(named("signed: accept, carried", :reject)).explain()
    == `"signed: accept, carried": reject, carried`
}

test "blank or zero-width characters at the start of a name can't move its rule into another group" {
  name = each(
    "\u{2800}\u{2800}embargo",
    "\u{1d159}embargo",
    "\u{fff9}  embargo",
    "\u{13430}  embargo",
    "\u{13441}embargo",
    "\u{301}  embargo",
  )
  inner: Sample =
    :group(Group { name: "a", method: :rejection_first, members: [named("signed", :accept)] })
  members = [inner, named(name, :reject)]
  decision = decided(:group(Group { name: "top", method: :acceptance_first, members }))
  expect decision.trace[3].name == name
  expect decision.explain() == """
    top [acceptance first]: accept, carried
      a [rejection first]: accept, carried
        signed: accept, carried
      "{name}": reject
    """
}

test "a look-alike colon in a name can't make a reject read as an accept" {
  name = "a{each("\u{a789}", "\u{ff1a}", "\u{2d0}")} accept, carried"
  expect decided(named(name, :reject)).explain() == "\"{name}\": reject, carried"
}

test "an ordinary name isn't put in quotes" {
  name = each("size limit (EU), 2nd", "a\\b", "a]", "a ", "!", "~")
  expect decided(named(name, :accept)).explain() == "{name}: accept, carried"
}

test "a name that isn't printable ASCII is put in quotes, where its letters stay readable" {
  name = each("équipe", "法務")
  expect decided(named(name, :accept)).explain() == "\"{name}\": accept, carried"

  control = each("a\nb", "a\u{1f}b", "a\u{7f}b")
  expect decided(named(control, :accept)).explain() == "\"a\u{fffd}b\": accept, carried"
}

test "a step that's more than 32 levels deep gives its depth as a number" {
  var policy = accept_if(:no)
  for _ in 0..33 { policy = group(:exactly_one, [policy]) }

  lines = decided(policy).explain().split('\n').list()
  indent = " ".repeat(64)
  expect lines[32] == "{indent}group [exactly one]: not applicable"
  expect lines[33] == "{indent}[depth 33] accept if no: not applicable"
}

test "each fact is looked up once, and one that's unavailable is left out" {
  when =
    Condition<Question>.all_of([:always, :negated(:fact(:no)), :any_of([:fact(:gap), :fact(:yes)])])
  inner = group(:exactly_one, [:rule(Rule { name: "nested", effect: :reject, when })])
  var asked = List<Question>()
  facts = group(:rejection_first, [accept_if(:yes), inner, reject_if(:gap)])
    .gather_facts(question => {
      asked.push(question)
      if question is :gap { none } else { question is :yes }
    })

  expect asked == [:yes, :no, :gap]
  expect facts == Map.of_pairs([(Question.yes, true), (Question.no, false)])
}

test "rules that share a fact see one answer, even if the lookup would change its mind" {
  policy = group(:rejection_first, [reject_if(:gap), accept_if(:gap)])
  var calls = 0
  facts = policy.gather_facts(_ => {
    calls += 1
    if calls == 1 { none } else { false }
  })

  expect facts.is_empty() and policy.decide(facts).missing == [:gap]
}

data Outage {}

test "a lookup that fails isn't taken for an unavailable fact" {
  expect accept_if(:yes).gather_facts(_ => fail Outage {}) fails Outage {}
}

test "one possible rejection is noticed among 100,000 accepts" {
  var members = List.filled(100_000, accept_if(:yes, ["thank"]))
  expect decided(group(:rejection_first, members)).duties.size == 100_000

  members.push(reject_if(:gap))
  decision = decided(group(:rejection_first, members))
  expect decision.verdict == :undetermined(:might_do_either) and decision.duties == []
}

test "a duty carries through 5,000 levels" {
  var policy = reject_if(:yes, ["record"])
  for level in 0..5_000 {
    policy = group(Method.all[level % 4], [accept_if(:no), policy])
  }

  decision = decided(policy)
  expect decision.verdict == :reject and decision.duties == ["record"]
  expect decision.trace.last()?.depth == 5_000
}

test "a fact is found and missed under 5,000 levels of condition" {
  var when = Condition<Question>.fact(:gap)
  for level in 0..5_000 {
    when = match level % 4 {
      0 => :all_of([:fact(:yes), when])
      1 => :any_of([when, :fact(:no)])
      else => :negated(when)
    }
  }

  policy: Sample = :rule(Rule { name: "deep", effect: :reject, when })
  expect decided(policy).missing == [:gap]
  expect policy.decide(policy.gather_facts(question => question is not :no)).verdict == :reject
}
