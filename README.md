# verdicts
A Stet package that folds nested policies into one verdict: accept, reject, not applicable or undetermined. Several teams can each write rules about whether a submission may go ahead, and some of the facts may be unavailable. With the verdict you get its duties, the missing facts and a trace.

Add it to your program with `stet add DIR policy/verdicts`, where DIR is this folder.

```stet
import policy/verdicts { Group, Policy, Rule }

// These two types are yours: the yes-or-no questions that rules ask, and what they may ask you to do.
type Fact = is_signed | is_embargoed
type Duty = record_notice | tell_legal

fn main() {
  policy = Policy<Fact, Duty>.group(Group {
    name: "release",
    method: :rejection_first,
    members: [
      :rule(Rule { name: "signed", effect: :accept, when: :fact(:is_signed), duties: [:record_notice] }),
      :rule(Rule { name: "embargo", effect: :reject, when: :fact(:is_embargoed), duties: [:tell_legal] }),
    ],
  })

  // A fact that isn't in the map is unavailable, and not false.
  var facts = Map.of_pairs([(Fact.is_signed, true)])
  Console.print(policy.decide(facts).explain())

  facts[:is_embargoed] = false
  decision = policy.decide(facts)
  if decision.verdict is :accept { Console.print("go ahead, and {decision.duties}") }
}
```
```text
release [rejection first]: undetermined (might accept or reject)
  signed: accept
  embargo: undetermined (might reject), missing is_embargoed
go ahead, and [record_notice]
```
Go ahead only on `:accept`. A verdict that isn't `:reject` may still be undetermined or not applicable. demo/main.stet is a longer program, with nested groups and facts that are worked out from a submission.

## Rules
A rule gives its `effect` if `when` holds, and is `:not_applicable` if it doesn't. If that can't be told, it's `:undetermined(:might_accept)` or `:undetermined(:might_reject)`. A group can also be `:undetermined(:might_do_either)`.

A condition is `:always`, `:fact(f)`, `:negated(c)`, `:all_of([…])` or `:any_of([…])`. One false part settles an `:all_of`, and one true part an `:any_of`, whatever the others lack. A fact can hold a value, as in `larger_than(Int)`.

## Groups
| Method | Its verdict | Whose duties it passes up |
|-|-|-|
| `:rejection_first` | Reject if a member rejects. Otherwise accept, if one accepts and none might have rejected. | Every member that agrees with it |
| `:acceptance_first` | Accept if a member accepts. Otherwise reject, if one rejects and none might have accepted. | Every member that agrees with it |
| `:first_applicable` | The first accept or reject, unless an undetermined member comes before it. | That member |
| `:exactly_one` | That of the only member that applies or might. With several, it's `:undetermined(:might_do_either)`. | That member |

A group is not applicable if all of its members are. In any other case it's undetermined, and remembers all that its members might have said. A first-applicable group leaves out the members after its first accept or reject.

## Calls
| Call | What it gives |
|-|-|
| `policy.decide(facts)` | A `Decision`, from a `Map<Fact, Bool>`. |
| `policy.gather_facts(fact => …)` | That map, by asking your function once about each fact that the policy mentions. Return none for one that's unavailable. |
| `decision.verdict` | The overall verdict. |
| `decision.duties` | The duties of the rules whose accept or reject carried to the top, in the policy's order. |
| `decision.missing` | The facts that kept any rule from being evaluated, once each. |
| `decision.trace` | A `Step` for each group and rule, with its `name`, `depth`, `verdict`, `kind` and whether it `carried`. The kind is `:rule(missing)`, `:group(method)`, or `:conflict` for an exactly-one group in which several members apply. |
| `decision.explain()` | The trace as text. |

The package reads and writes nothing itself. A million rules take about half a second. It recurses over the policy, so nesting that's deep enough overflows the stack, which is a panic: in a native build, 100,000 levels worked and a million didn't.

## What's proved
These hold for every call of `decide` that returns. They're proved with numbers as the facts and duties, and other types run the same generic code.
- The verdict is the one that Rules and Groups above describe.
- A rule that might have rejected never lets a rejection-first group accept, whether it's a member or is nested in further rejection-first groups. Nor does any member group that might have rejected.
- A duty is returned exactly when its rule applied and that verdict carried all the way to the top. A verdict that's undetermined or not applicable has none.
- Reordering a rejection-first or acceptance-first group, at any depth, never changes the verdict.
- Learning more facts never overturns an accept, a reject or a "not applicable". An undetermined verdict never becomes an accept or a reject that it didn't say it might be.
- A fact is listed as missing exactly when a rule's condition is waiting for it, and never if you gave it.

The trace, its text, `gather_facts`, and the order and uniqueness of the missing facts are only tested. tests/model.tests compares whole decisions with a plain model, on generated policies and on every policy of one small shape.
