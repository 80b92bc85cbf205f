#!/bin/sh
# Runs README.md's examples, since callers copy them. It starts in the package's folder.
set -eu

work=tmp/readme
rm -rf $work
mkdir -p $work

# Prints one of README.md's code blocks, as in `block stet 1`.
block() {
  awk -v fence="\`\`\`$1" -v wanted="$2" '
    $0 == "```" { is_inside = 0 }
    is_inside { print }
    $0 == fence && ++seen == wanted { is_inside = 1 }
  ' README.md
}

# Each example prints what README.md shows below it.
for number in $(seq "$(grep -c '^```stet$' README.md)"); do
  block stet "$number" | sed 's|policy/verdicts|verdicts|' > $work/example.stet
  stet run $work/example.stet > $work/printed.txt
  block text "$number" | diff - $work/printed.txt
done

cat > $work/caller.tests <<'END'
import system { FakeStdout }
import verdicts { Group, Rule }

fn goes_ahead(decision: Decision<Text, Text>) -> Bool {
  var stdout = FakeStdout.new()
  with Console = edit stdout { act_on(decision) }
  not stdout.out.is_empty()
}

test "a caller doesn't ship while filing for customs is still pending" {
  policy = Policy<Text, Text>.group(Group {
    name: "release",
    method: :rejection_first,
    members: [
      :rule(Rule { name: "signed", effect: :accept, when: :fact("s"), duties: ["record"] }),
      :rule(Rule { name: "export", effect: :accept, when: :fact("x"), duties: ["customs"] }),
    ],
  })

  early = policy.decide(Map.of_pairs([("s", true)]))
  expect early.verdict == :accept and early.duties == ["record"] and early.needed == ["x"]
  expect not goes_ahead(early)

  late = policy.decide(Map.of_pairs([("s", true), ("x", true)]))
  expect late.verdict == :accept and late.duties == ["record", "customs"] and late.needed == []
  expect goes_ahead(late)
}
END

# The first example ends by testing its decision. That ending is tried on other decisions.
{
  echo 'import verdicts { Decision, Policy }'
  echo 'pub fn act_on(decision: Decision<Text, Text>) {'
  block stet 1 | sed -n '/^  if decision\./,$p'
} > $work/caller.stet
stet test $work/caller.tests
