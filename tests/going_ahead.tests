// Checks that a caller goes ahead just when it knows all of its duties.

import system { FakeStdout }
import verdicts { Decision, Group, Method, Policy, Rule }

fn goes_ahead<F: Key + Copy + Owned>(decision: Decision<F, Text>) -> Bool {
  var stdout = FakeStdout.new()
  with Console = edit stdout { act_on(decision) }
  not stdout.out.is_empty()
}

test "a caller doesn't ship while filing for customs is still pending" {
  policy = Policy<Text, Text>.group(Group {
    name: "release",
    method: :rejection_first,
    members: [
      :rule(Rule { name: "signed", effect: :accept, when: :fact("s"), duties: ["record"] }),
      :rule(Rule { name: "export", effect: :accept, when: :fact("x"), duties: ["customs"] }),
    ],
  })

  early = policy.decide(Map.of_pairs([("s", true)]))
  expect early.verdict == :accept and early.duties == ["record"] and early.needed == ["x"]
  expect not goes_ahead(early)

  late = policy.decide(Map.of_pairs([("s", true), ("x", true)]))
  expect late.verdict == :accept and late.duties == ["record", "customs"] and late.needed == []
  expect goes_ahead(late)
}

// With only three, rules often share a fact.
type Fact = a | b | c
type Facts = Map<Fact, Bool>

test "a caller that goes ahead has all of its duties, whatever it learns later" (
  method: Method,
  rules: List<Rule<Fact, Text>>,
  facts: Facts,
  learned: Facts,
) {
  members = rules.map(rule => Policy<Fact, Text>.rule(rule))
  policy = Policy<Fact, Text>.group(Group { name: "top", method, members })
  var more = copy learned
  for fact, holds in facts { more[fact] = holds }

  (early, late) = (policy.decide(facts), policy.decide(more))
  if goes_ahead(early) {
    expect late.verdict == :accept and late.duties == early.duties
  }

  if early.verdict is :accept and early.needed == [] { expect goes_ahead(early) }
}

// Prints something only if it goes ahead. This has to come last, since test/going_ahead.sh also
// runs these tests with each of README.md's examples' endings in place of this file's.
fn act_on<F: Key + Copy + Owned>(decision: Decision<F, Text>) {
  // Go ahead only on an accept with no needed fact.
  if decision.verdict is :accept and decision.needed.is_empty() {
    Console.print("go ahead, and {decision.duties}")
  }
}
