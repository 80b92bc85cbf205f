#!/bin/sh
# Runs README.md's examples, since callers copy them. It starts in the package's folder.
set -eu

work=tmp/readme
rm -rf $work
mkdir -p $work

# Prints one of README.md's code blocks, as in `block stet 1`.
block() {
  awk -v fence="\`\`\`$1" -v wanted="$2" '
    $0 == "```" { is_inside = 0 }
    is_inside { print }
    $0 == fence && ++seen == wanted { is_inside = 1 }
  ' README.md
}

examples=$(seq "$(grep -c '^```stet$' README.md)")

# Each example prints what README.md shows below it.
for number in $examples; do
  block stet "$number" | sed 's|policy/verdicts|verdicts|' > $work/example.stet
  stet run $work/example.stet > $work/printed.txt
  block text "$number" | diff - $work/printed.txt
done

cat > $work/caller.tests <<'END'
import system { FakeStdout }
import verdicts { Group, Method, Rule }

fn goes_ahead<F: Key + Copy + Owned>(decision: Decision<F, Text>) -> Bool {
  var stdout = FakeStdout.new()
  with Console = edit stdout { act_on(decision) }
  not stdout.out.is_empty()
}

test "a caller doesn't ship while filing for customs is still pending" {
  policy = Policy<Text, Text>.group(Group {
    name: "release",
    method: :rejection_first,
    members: [
      :rule(Rule { name: "signed", effect: :accept, when: :fact("s"), duties: ["record"] }),
      :rule(Rule { name: "export", effect: :accept, when: :fact("x"), duties: ["customs"] }),
    ],
  })

  early = policy.decide(Map.of_pairs([("s", true)]))
  expect early.verdict == :accept and early.duties == ["record"] and early.needed == ["x"]
  expect not goes_ahead(early)

  late = policy.decide(Map.of_pairs([("s", true), ("x", true)]))
  expect late.verdict == :accept and late.duties == ["record", "customs"] and late.needed == []
  expect goes_ahead(late)
}

// With only three, rules often share a fact.
type Fact = a | b | c
type Facts = Map<Fact, Bool>

test "a caller that goes ahead has all of its duties, whatever it learns later" (
  method: Method,
  rules: List<Rule<Fact, Text>>,
  facts: Facts,
  learned: Facts,
) {
  members = rules.map(rule => Policy<Fact, Text>.rule(rule))
  policy = Policy<Fact, Text>.group(Group { name: "top", method, members })
  var more = copy learned
  for fact, holds in facts { more[fact] = holds }

  (early, late) = (policy.decide(facts), policy.decide(more))
  if goes_ahead(early) { expect late.verdict == :accept and late.duties == early.duties }
  if early.verdict is :accept and early.needed == [] { expect goes_ahead(early) }
}
END

# An example that acts on its decision does so last. That ending is tried on other decisions.
for number in $examples; do
  ending=$(block stet "$number" | sed -n '/^  if decision\./,$p')
  if [ "$number" != 1 ] && [ -z "$ending" ]; then continue; fi

  {
    echo 'import verdicts { Decision, Policy }'
    echo 'pub fn act_on<F: Key + Copy + Owned>(decision: Decision<F, Text>) {'
    echo "$ending"
  } > $work/caller.stet
  stet test $work/caller.tests
done
