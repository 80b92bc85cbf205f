# verdicts
A Stet package that folds nested policies into one verdict: accept, reject, not applicable or undetermined. Several teams can each write rules about whether a submission may go ahead, and some of the facts may be unavailable. With the verdict you get its duties, the missing facts and a trace.

Add it to your program with `stet add DIR policy/verdicts`, where DIR is this folder.

```stet
import policy/verdicts { Group, Policy, Rule }

// These two types are yours: the yes-or-no questions that rules ask, and what they may ask you to do.
type Fact = is_signed | is_embargoed
type Duty = record_notice | tell_legal

fn main() {
  policy = Policy<Fact, Duty>.group(Group {
    name: "release",
    method: :rejection_first,
    members: [
      :rule(Rule { name: "signed", effect: :accept, when: :fact(:is_signed), duties: [:record_notice] }),
      :rule(Rule { name: "embargo", effect: :reject, when: :fact(:is_embargoed), duties: [:tell_legal] }),
    ],
  })

  // A fact that isn't in the map is unavailable, and not false.
  var facts = Map.of_pairs([(Fact.is_signed, true)])
  Console.print(policy.decide(facts).explain())

  facts[:is_embargoed] = false
  decision = policy.decide(facts)
  if decision.verdict is :accept { Console.print("go ahead, and {decision.duties}") }
}
```
```text
release [rejection first]: undetermined (might accept or reject)
  signed: accept
  embargo: undetermined (might reject), missing is_embargoed
go ahead, and [record_notice]
```
Go ahead only on `:accept`. A verdict that isn't `:reject` may still be undetermined or not applicable. demo/main.stet is a longer program, with nested groups and facts that are worked out from a submission.

## Rules
A rule gives its `effect` if `when` holds, and is `:not_applicable` if it doesn't. If that can't be told, it's `:undetermined(:might_accept)` or `:undetermined(:might_reject)`. A group can also be `:undetermined(:might_do_either)`.

A condition is `:always`, `:fact(f)`, `:negated(c)`, `:all_of([…])` or `:any_of([…])`. One false part settles an `:all_of`, and one true part an `:any_of`, whatever the others lack. A fact can hold a value, as in `larger_than(Int)`.

## Groups
| Method | Its verdict | Whose duties it passes up |
|-|-|-|
| `:rejection_first` | Reject if a member rejects. Otherwise accept, if one accepts and none might have rejected. | Every member that agrees with it |
| `:acceptance_first` | Accept if a member accepts. Otherwise reject, if one rejects and none might have accepted. | Every member that agrees with it |
| `:first_applicable` | The first accept or reject, unless an undetermined member comes before it. | That member |
| `:exactly_one` | That of the only member that applies or might. With several, it's `:undetermined(:might_do_either)`. | That member |

A group is not applicable if all of its members are. In any other case it's undetermined, and remembers all that its members might have said. A first-applicable group leaves out the members after its first accept or reject.

## Calls
| Call | What it gives |
|-|-|
| `policy.decide(facts)` | A `Decision`, from a `Map<Fact, Bool>`. |
| `policy.gather_facts(fact => …)` | That map, by asking your function once about each fact that the policy mentions. Return none for one that's unavailable. |
| `decision.verdict` | The overall verdict. |
| `decision.duties` | The duties of the rules whose accept or reject carried to the top, in the policy's order. |
| `decision.missing` | The facts that kept any rule from being evaluated, once each. |
| `decision.trace` | A `Step` for each group and rule, with its `name`, `depth`, `verdict`, `kind` and whether it `carried`. The kind is `:rule(missing)`, `:group(method)`, or `:conflict` for an exactly-one group in which several members apply. |
| `decision.explain()` | The trace as text, with one line for each step, indented by its depth. |

In that text, the indent stops growing at 32 levels, and a deeper line starts with a number, as in `[depth 33]`. A name is put in quotes, as in JSON, if it's empty, starts with a space or an invisible character, or has a `:`, `[` or `"`. Missing facts come last, as they print, so one that has a comma can read as two. A control character in a name or a fact, such as a line break, is shown as U+FFFD. The text is for people, and a program should read `decision.trace`.

The package reads and writes nothing itself. A million rules take about half a second.

It recurses over the policy, so nesting that's deep enough overflows the stack, which is a panic. In a native build, 100,000 levels work and a million don't. In JavaScript, 2,000 work and 5,000 don't, and a browser may have less room. If you read policies from outside, limit their depth as you read them. `stet add` reports "7 unproved guards that could panic", and all seven are this check of the stack.

## What's proved
The laws are in proved.stet, and the claims on `decide` are in verdicts.stet. They're proved with numbers as the facts and duties. Other types run the same generic code, but their own comparing, hashing and printing aren't covered.

**Getting an answer.** `decide`, `gather_facts` and `explain` always end, and can't panic unless deep nesting overflows the stack. That assumes that there's enough memory, and that your lookup ends and doesn't panic. The rest holds for every call that returns.

**The verdict**
- It's the one that Rules and Groups above describe.
- A rule that might have rejected never lets a rejection-first group accept, at any depth and through groups of any method, unless one of those overrules it. Only two things do: a member that accepts in an acceptance-first group, and an earlier member that accepts in a first-applicable group.
- A verdict only rejects, or says that it might have, because of such a rule, or of members that overlap in an exactly-one group that isn't overruled.
- Reordering a rejection-first or acceptance-first group, at any depth, never changes the verdict.
- Learning more facts never overturns an accept, a reject or a "not applicable". An undetermined verdict never becomes an accept or a reject that it didn't say it might be.

**Duties**
- A duty is returned exactly when its rule applied and that verdict carried all the way to the top. A verdict that's undetermined or not applicable has none.

**Missing facts**
- A fact is listed as missing exactly when a rule's condition is waiting for it. It's listed once, and never if you gave it.
- Once you've supplied the listed facts as well, none is missing.

**The trace**
- It has one step for each rule and group, in the policy's order, with that part's own name, depth, verdict and kind. The first step has the overall verdict.
- The duties are just those of the rules that are marked as carried, in order. A step that's marked has the same accept or reject as the decision.
- A rule's step names just the facts that it's waiting for, once each, and names some exactly when the rule is undetermined. Together the steps name just the decision's missing facts.
- A step's text never has a line break in it.

**Gathering facts**
- `gather_facts` asks about each fact that the policy mentions, once, and about no other. It keeps each answer as given, leaves out an unavailable fact, and fails exactly when your lookup does.
- Deciding on the facts that it gathers from a map gives the same verdict, duties and set of missing facts as deciding on the whole map.

## What's only tested
- All that `explain` says: that it has a line for each step, and that a line gives the step's own depth, name and verdict.
- The order of the missing facts, in a decision and in a step, and the order in which `gather_facts` asks.
- That reordering a group keeps the same duties and missing facts, and that with no fact missing, only a conflict leaves the verdict undetermined.
- Size: tests/growth.tests checks that the work and the text stay in proportion to the policy, for deep and wide ones. test/large.stet runs a million rules, and 100,000 levels of groups and of conditions.

tests/model.tests compares whole decisions with a plain model, on generated policies and on every policy of one small shape, and compares their text on generated ones. The depth of the stack is the only thing that's checked at run time.
