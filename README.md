# verdicts
This Stet package decides whether a submission may go ahead, when several teams each write rules about it and some of the facts may be unavailable. You nest the rules into groups, and the package folds them into one verdict: accept, reject, not applicable or undetermined. It also gives you the duties that go with that verdict, such as recording a notice, the facts that were missing, and a trace of how it decided. It reads and writes nothing itself.

## Deciding on a submission
Add the package to your program with `stet add DIR policy/verdicts`, where DIR is this folder. Then build a policy, put what you know of the submission in a map, and call `decide`. This program decides twice, first without one of its facts, and prints the text below it.

```stet
import policy/verdicts { Group, Policy, Rule }

// These two types are yours: the yes-or-no questions that rules ask, and what they may ask you to do.
type Fact = is_signed | is_embargoed
type Duty = record_notice | tell_legal

fn main() {
  policy = Policy<Fact, Duty>.group(Group {
    name: "release",
    method: :rejection_first,
    members: [
      :rule(Rule { name: "signed", effect: :accept, when: :fact(:is_signed), duties: [:record_notice] }),
      :rule(Rule { name: "embargo", effect: :reject, when: :fact(:is_embargoed), duties: [:tell_legal] }),
    ],
  })

  // A fact that isn't in the map is unavailable, and not false.
  var facts = Map.of_pairs([(Fact.is_signed, true)])
  Console.print(policy.decide(facts).explain())

  facts[:is_embargoed] = false
  decision = policy.decide(facts)

  // Go ahead only on an accept with no needed fact.
  if decision.verdict is :accept and decision.needed.is_empty() {
    Console.print("go ahead, and {decision.duties}")
  }
}
```
```text
release [rejection first]: undetermined (might accept or reject)
  signed: accept
  embargo: undetermined (might reject), missing is_embargoed
go ahead, and [record_notice]
```
**Go ahead only on an `:accept` with no needed fact.** While a fact is needed, an accept may lack a duty that the fact would add (see [What's still open](#whats-still-open)). A verdict that isn't `:reject` may still be undetermined or not applicable.

demo/main.stet is a longer program, with nested groups and facts that are worked out from a submission.

## What you can rely on
**An accept with no needed fact is safe to act on.** It's proved that once no fact is needed, nothing you learn later can change the verdict or the duties. These are proved too, for every policy:
- The verdict and the duties are the ones that this page describes. Duties come only from rules whose verdict carried all the way to the top, and none of theirs is lost.
- A rule that might have rejected never lets a rejection-first group accept, unless a group in between overrules it.
- Reordering a rejection-first or acceptance-first group never changes the verdict.
- `decide` always ends, and doesn't panic unless the policy is [nested too deeply](#how-deep-a-policy-can-be). That assumes that there's enough memory.

The proofs use numbers as the facts and duties, so test that your own types compare, hash and print as you expect.

**Some things are only tested.** One is most of the trace's text, so have a program read `decision.trace` and not the text. Others are the order of the missing and needed facts, that the work stays in proportion to the policy, and that `gather_needed_facts` makes just the lookups that are needed. That call checks its own answer every time, so it would panic before it left out a needed lookup.

The full lists are under [What's proved](#whats-proved) and [What's only tested](#whats-only-tested).

## Rules
A rule gives its `effect` if `when` holds, and is `:not_applicable` if it doesn't. If that can't be told, it's `:undetermined(:might_accept)` or `:undetermined(:might_reject)`. A group can also be `:undetermined(:might_do_either)`.

A condition is `:always`, `:fact(f)`, `:negated(c)`, `:all_of([…])` or `:any_of([…])`. One false part settles an `:all_of`, and one true part an `:any_of`, whatever the others lack. A fact can hold a value, as in `larger_than(Int)`.

**An empty `:all_of` holds,** so a rule that's built from an empty list of approvals applies to everything. An empty `:any_of` doesn't hold.

## Groups
| Method | Its verdict | Whose duties it passes up |
|-|-|-|
| `:rejection_first` | Reject if a member rejects. Otherwise accept, if one accepts and none might have rejected. | Every member that agrees with it |
| `:acceptance_first` | Accept if a member accepts. Otherwise reject, if one rejects and none might have accepted. | Every member that agrees with it |
| `:first_applicable` | The first accept or reject, unless an undetermined member comes before it. | That member |
| `:exactly_one` | That of the only member that applies or might. With several, it's `:undetermined(:might_do_either)`. | That member |

Without a fallback, a group is not applicable if all of its members are. In any other case it's undetermined, and remembers all that its members might have said. A first-applicable group leaves out the members after its first accept or reject.

**A duty that two winning rules share is returned twice.** If it must be done only once, such as charging a fee, remove the repeats yourself.

## Fallbacks
To say "otherwise reject" or "otherwise accept", give a group a `fallback`. Here a licence that isn't on the list stops the release, although another rule accepts it, so the program doesn't go ahead.

```stet
import policy/verdicts { Group, Policy, Rule }

type Fact = is_signed | is_open_source
type Duty = record_notice | give_credit

fn main() {
  policy = Policy<Fact, Duty>.group(Group {
    name: "release",
    method: :rejection_first,
    members: [
      :rule(Rule { name: "signed", effect: :accept, when: :fact(:is_signed), duties: [:record_notice] }),
      :group(Group {
        name: "licence",
        method: :acceptance_first,
        members: [
          :rule(Rule { name: "open", effect: :accept, when: :fact(:is_open_source), duties: [:give_credit] }),
        ],
        fallback: :reject,
      }),
    ],
  })

  facts = Map.of_pairs([(Fact.is_signed, true), (Fact.is_open_source, false)])
  decision = policy.decide(facts)
  Console.print(decision.explain())

  // Go ahead only on an accept with no needed fact.
  if decision.verdict is :accept and decision.needed.is_empty() {
    Console.print("go ahead, and {decision.duties}")
  }
}
```
```text
release [rejection first]: reject, carried
  signed: accept
  licence [acceptance first]: reject, carried, by fallback
    open: not applicable
```
A group gives its fallback when none of its members accepts or rejects, as in an empty group. The groups above treat that like any other accept or reject. A fallback has no duties, and changes nothing once a member accepts or rejects.

**A fallback never stands in for a missing fact.** The group is undetermined instead, with the fallback as part of its doubt, if either is true:
- A member might give the opposite verdict. If `is_open_source` were unavailable above, "licence" would be `:undetermined(:might_do_either)`. An exactly-one group in which several members apply counts as such a member.
- It's a first-applicable or exactly-one group with several undetermined members.

Any other undetermined members could only agree, so the group falls back, and their duties are pending as usual.

**In a first-applicable group, no member after one with a fallback can ever win,** because a group with a fallback is never not applicable. The same goes for a member that holds such a group, at any depth. So an embargo that comes after a team's group with fallback accept never counts, even if it always rejects. Gathering may still look up the later members' facts.

If a rule must count, do one of these, in its own group and in each group above it:
- Put it first in the first-applicable group, ahead of any member with a fallback.
- Make the group rejection first, where a reject wins wherever it stands. For a rule that accepts, make it acceptance first.

## What's still open
An accept can come without a duty that one more fact would add. `decision.pending` lists the duties that may still become owed, and `decision.needed` the missing facts that are worth finding. **A decision with no needed fact is final:** nothing that you learn later can change its verdict or its duties.

A rule's duties are **pending** if it applies or can't be evaluated, it hasn't carried, and no group above it blocks it.

| Method | It blocks a rule that's one of its members, or inside one, if |
|-|-|
| `:rejection_first` | The rule's effect is accept, and another member rejects. |
| `:acceptance_first` | The rule's effect is reject, and another member accepts. |
| `:first_applicable` | An earlier member accepts or rejects. |
| `:exactly_one` | Another member accepts or rejects. |

A fact is **needed** if a rule that matters lacks it. The top of the policy matters, and a member of a group that matters does too if either is true:
- It has a pending duty, itself or at any depth.
- Both it and the group are undetermined. This doesn't count in an exactly-one group where several members accept or reject, or after a first-applicable group's first accept or reject.

Both lists go by these rules alone, so they may hold something that turns out not to count. A final decision can still have pending duties, which will then never be owed, so go by `needed`.

## Gathering facts
Two calls make the map of facts for you, by asking a function of yours. It returns none for a fact that's unavailable, and they go on past that one.

`gather_facts` asks once about each fact that the policy mentions. If lookups are slow or cost money, use `gather_needed_facts`, which starts from the facts that you give it. Each time, it asks about the first needed fact that it hasn't asked about, judged on all that's known by then.

```stet
import policy/verdicts { Group, Policy, Rule }

type Fact = is_signed | is_export | is_trusted
type Duty = record_notice | file_customs

// Returns none if the fact is unavailable. It may also fail.
fn look_up(fact: Fact) -> Bool? {
  Console.print("looking up {fact}")
  true
}

fn main() {
  policy = Policy<Fact, Duty>.group(Group {
    name: "release",
    method: :rejection_first,
    members: [
      :rule(Rule { name: "signed", effect: :accept, when: :fact(:is_signed), duties: [:record_notice] }),
      :rule(Rule { name: "export", effect: :accept, when: :fact(:is_export), duties: [:file_customs] }),
      :rule(Rule { name: "trusted", effect: :accept, when: :fact(:is_trusted) }),
    ],
  })

  known = Map.of_pairs([(Fact.is_signed, true)])
  early = policy.decide(known)
  Console.print("{early.verdict}, but it needs {early.needed}")
  for entry in early.pending { Console.print("{entry.rule} may add {entry.duty} on {entry.effect}") }

  // Pass `Map()` if you have no facts yet.
  decision = policy.decide(policy.gather_needed_facts(known, fact => look_up(fact)))

  // Go ahead only on an accept with no needed fact.
  // Test this even after gathering, since a needed fact may have been unavailable.
  if decision.verdict is :accept and decision.needed.is_empty() {
    Console.print("final accept, with {decision.duties}")
  }
}
```
```text
accept, but it needs [is_export]
export may add file_customs on accept
looking up is_export
final accept, with [record_notice, file_customs]
```
**When a lookup fails, gathering doesn't return the answers before it.** Both calls stop there, and fail with that same failure. If you don't want to pay for those answers again, have your function keep them.

## Stored policies
To store a policy as JSON, put it in a record of your own, such as `data Stored { policy: Policy<Text, Text> }`, and write `Stored is Json`.

**Read a stored policy with `json.decode_strict`.** `json.decode` silently drops a misspelt field, so a group with `fall_back` in place of `fallback` would load with no fallback. If the policy comes from outside, also limit [its depth](#how-deep-a-policy-can-be) as you read it.

## Calls
| Call | What it gives |
|-|-|
| `policy.decide(facts)` | A `Decision`, from a `Map<Fact, Bool>`. |
| `policy.gather_facts(fact => …)` | That map, with your function's answers about all the facts that the policy mentions. |
| `policy.gather_needed_facts(given, fact => …)` | The facts that you gave, together with your function's answers about those that were needed. |
| `decision.verdict` | The overall verdict. |
| `decision.duties` | The duties of the rules whose accept or reject carried to the top, in the policy's order. |
| `decision.missing` | The facts that kept any rule from being evaluated, once each. |
| `decision.pending` | A `PendingDuty` for each duty that may still become owed, in the policy's order, with repeats kept. It has the `duty`, and its rule's name and effect, as `rule` and `effect`. The name is a shared `Frozen<Text>`, so compare it as `entry.rule.value`. |
| `decision.needed` | The missing facts that are worth finding, once each, in the order in which the rules that matter name them. |
| `decision.trace` | A `Step` for each group and rule, with its `name`, `depth`, `verdict`, `kind` and whether it `carried`. The kind is `:rule(missing)`, `:group(method)`, or `:conflict` for an exactly-one group in which several members apply. `fell_back` is true for a group that gave its fallback. |
| `decision.explain()` | The trace as text, with one line for each step, indented by its depth. |

## The trace's text
`decision.explain()` gives a line for each rule and group, as in the examples above. It has the name, a group's method, and the verdict. After that comes ", carried" if the verdict carried to the top, ", by fallback" if the group gave its fallback, and ", several members apply" for a conflict. A fallback has no step or line of its own.

The indent stops growing at 32 levels, and a deeper line starts with a number, as in `[depth 33]`. A name is left bare only if all of these are true:
- It's made of printable ASCII characters alone, from the space to `~`.
- It isn't empty, and doesn't start with a space.
- It has no `:`, `[` or `"`.

Any other name is put in quotes, as in JSON, and its letters stay readable, as in `"équipe"`.

Missing facts come last, as they print. One is put in quotes in the same way if it's empty, has a comma, or starts with `"`. A control character in a name or a fact, such as a line break, is shown as U+FFFD. Apart from that, a step's name and each of its missing facts can be read back from its line in just one way.

Look-alike characters inside quotes or in a missing fact can still fool the eye. The text is for people, and a program should read `decision.trace`.

## How long it takes
**Longer facts cost more time,** since they're hashed and copied. These times are for one group of a million rules, each with a short name, one duty and a missing fact of its own. They were measured in an optimized native build on an x86-64 server, with a lookup that answers at once.

| Each fact is | `decide` | `gather_needed_facts`, asking about every fact |
|-|-|-|
| A number | About 0.4 s | About 1 s |
| A text of 70 characters | 1 to 1.8 s | 1.2 to 1.9 s |

## How deep a policy can be
The package sets no limit on nesting. It recurses over the policy, so nesting that's deep enough overflows the stack, which is a panic. In a native build, 100,000 levels work and a million don't. In JavaScript, 2,000 work and 5,000 don't, and a browser may have less room. If you read policies from outside, limit their depth as you read them.

`stet add` reports "7 calls of `panic` and 10 unproved guards that could panic". Eight of the guards are this check of the stack. The other two are on counts, and they and the calls of `panic` are in `gather_needed_facts`, where only a bug in this package could set them off.

## What's proved
The laws are in proved.stet, and the claims on `decide` and `gather_needed_facts` are in verdicts.stet. They're written in terms of the definitions in definitions/. They're proved with numbers as the facts and duties. Other types run the same generic code, but their own comparing, hashing and printing aren't covered.

**Getting an answer.** `decide`, `gather_facts` and `explain` always end, and can't panic unless deep nesting overflows the stack. That assumes that there's enough memory, and that your lookup ends and doesn't panic. `gather_needed_facts` always ends too, but that it doesn't panic is only tested. The rest holds for every call that returns.

**The verdict**
- It's the one that Rules, Groups and Fallbacks above describe.
- A rule that rejected, or might have, never lets a rejection-first group above it accept, unless a group in between overrules it. Nor does the fallback reject of a group in which no member accepts or rejects.
- Only two things overrule a rejection: a member that accepts in an acceptance-first group, and an earlier member that accepts in a first-applicable group. That member may have accepted just by its fallback.
- A verdict only rejects, or says that it might have, if there's a cause that wasn't overruled: such a rule or fallback, or an exactly-one group in which several members apply or might.
- Reordering a rejection-first or acceptance-first group, at any depth, never changes the verdict.
- Learning more facts never overturns an accept, a reject or a "not applicable". An undetermined verdict never becomes an accept or a reject that it didn't say it might be.

**Fallbacks**
- A group with a fallback is never not applicable, and gives its fallback if all of its members are.
- A group's fallback never changes its verdict when one of its members accepts or rejects.
- When no member does, the group gives its fallback, unless an undetermined member could change that verdict by accepting or rejecting, as it says it might.
- A fallback never changes its own group's duties. Like any accept or reject, it can change which duties the groups above pass up.
- In a first-applicable group, no member wins after one that has a fallback, itself or at any depth.
- A group with no fallback goes by its method alone.

**Duties**
- A duty is returned exactly when its rule applied and that verdict carried all the way to the top. A verdict that's undetermined or not applicable has none.

**Missing facts**
- A fact is listed as missing exactly when a rule's condition is waiting for it. It's listed once, and never if you gave it.
- Once you've supplied the listed facts as well, none is missing.

**Pending duties and needed facts**
- The pending duties are just those that What's still open describes, in order, each with its rule's name and effect.
- The needed facts are just those that it describes, once each. Every one is missing, and none is one that you gave.
- No duty takes you by surprise. Whatever facts you learn later, each duty that's then owed was already owed, or was pending with that verdict as its effect.
- Learning only facts that aren't needed never changes the verdict or the duties. So a decision with no needed fact is final.

**The trace**
- It has one step for each rule and group, in the policy's order, with that part's own name, depth, verdict and kind, and whether it fell back. The first step has the overall verdict.
- The duties are just those of the rules that are marked as carried, in order. A step that's marked has the same accept or reject as the decision.
- A rule's step names just the facts that it's waiting for, once each, and names some exactly when the rule is undetermined. Together the steps name just the decision's missing facts.
- A step's text never has a line feed or a carriage return in it.
- Whatever its name, a step's line starts with just two spaces for each level, up to 32 levels, and then a visible ASCII character. That's a `[` exactly when the step is deeper than that.

**Gathering facts**
- `gather_facts` asks about each fact that the policy mentions, once, and about no other. It keeps each answer as given, leaves out an unavailable fact, and fails exactly when your lookup does.
- Deciding on the facts that it gathers from a map gives the same verdict, duties and set of missing facts as deciding on the whole map.
- `gather_needed_facts` never asks about a fact that you gave, or about one twice. It returns your facts and the answers as they were given, and nothing else. It fails exactly when your lookup does, and then asks no more.
- Gathering only what's needed gives the same verdict and duties as looking up everything, if your lookup's answers don't depend on what was asked before. Facts that you gave take the place of its answers. This one is **checked on every call**: before it returns, `gather_needed_facts` decides on what it has, and panics if a fact is needed that it hasn't asked about. It's proved that passing that check is enough, and only tested that it always passes.

## What's only tested
- The rest of what `explain` says: that it has each step's line, that a line gives the step's own name, verdict and missing facts, and the number in `[depth 33]`. steps.tests reads lines back, with generated names and facts, and with every Unicode character in a name.
- The order of the missing facts, in a decision and in a step, and the order in which `gather_facts` asks.
- The order of the needed facts.
- That `gather_needed_facts` asks only about needed facts, in the right order, and doesn't stop too soon. tests/gathering.tests compares each question with a fresh decision, on 6,000 random policies with fallbacks and 6,000 without.
- That a duty is owed no more times than it was owed or pending before.
- That reordering a group keeps the same duties and missing facts, and that with no fact missing, only a conflict leaves the verdict undetermined.
- That the examples above print what's shown, and that they and the demo go ahead only when no later fact could add a duty. test/readme.sh runs the examples, and test/going_ahead.sh tries their endings on other decisions.
- Size: tests/growth.tests checks that the work and the text stay in proportion to the policy, for deep and wide ones. test/large.stet runs a million rules, and 100,000 levels of groups and of conditions, through `decide` and both ways of gathering, with and without fallbacks. It also explains a million rules whose names and long text facts need quotes. The times above were measured by hand, and no test checks them.
- Reading a stored policy, in tests/stored.tests.

tests/model.tests compares whole decisions with a plain model, on generated policies and on every policy of two small shapes, one of them with fallbacks, and compares their text, and the gathering of needed facts, on generated ones.

## Where things are
| Place | What's there |
|-|-|
| verdicts.stet | The types and the four calls that you use. |
| passes.stet | The private passes over a policy that are behind those calls. |
| combining.stet, conditions.stet, steps.stet | What a group makes of its members, when a rule applies, and the trace's text. |
| agenda.stet, tally.stet | How `gather_needed_facts` keeps track of what's needed, without deciding again. |
| definitions/ | What the claims mean. These are never compiled, and are kept apart from the code that they resemble, so that one slip can't change both. |
| proved.stet, proofs/ | The laws, and the lemmas that the laws and the claims rest on. |
| The .tests files, tests/, test/ | The tests of each module, the tests of each wider subject, and the scripts. |
