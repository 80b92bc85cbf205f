# Notes

## Open questions about the spec
None.

## Rules that must always hold
1. A rule that might have rejected never lets a rejection-first group accept, unless a group in between overrules it by its own method.
2. Duties come only from rules whose verdict carried all the way to the top, and none of those rules' duties is lost.
3. Reordering a rejection-first or acceptance-first group never changes its verdict.
4. A verdict never rests on a guess: learning a missing fact can't overturn an accept, a reject or a "not applicable".
5. If a rule can't be evaluated, I'm told which facts it lacked, and never that a fact I gave is missing.
6. The trace tells the truth about the decision: it starts with the overall verdict, and marks as carried just the rules whose duties count. In its text, no name can pass for another step or verdict, although look-alike characters inside quotes or in a missing fact can fool the eye.
7. Gathering facts keeps each answer as given, and never takes an unavailable fact for false, or a failed lookup for an unavailable fact.
8. The work of a call, and the size of the trace's text, stay in proportion to the policy, however it's nested.
9. No duty takes me by surprise: whatever facts I learn later, each duty that's then owed was already owed, or was pending with that verdict as its effect.
10. Learning only facts that aren't needed never changes the verdict or the duties.
11. Gathering only what's needed gives the same verdict and duties as looking up everything.
12. A group with a fallback is never not applicable.
13. A group's fallback never changes its verdict when one of its members accepts or rejects.
14. A policy with no fallback is decided by its rules and methods alone, and its trace shows no fallback.
15. A group doesn't fall back where settling an undetermined member could give another verdict.
16. A group doesn't fall back over an exactly-one conflict, since that would hide a fault in the policy.
17. Whatever characters a name has, it can't make its line read as being at another depth.
18. A step's name and each of its missing facts can be read back from its line in just one way, apart from control characters.

## Other rules that a user would notice
- An inner group may overrule a possible rejection by its own method, just as it would an outright one.
- An exactly-one group in which several members apply is undetermined, even if they agree. So it gives no duties, and a rejection-first group above it can't accept.
- Any group may have a fallback, accept or reject. It gives that as its verdict when none of its members accepts or rejects, except in these cases, where it's undetermined:
  - A member might give the opposite verdict. The group then might accept or reject.
  - It's an exactly-one group with several undetermined members, which could conflict. It might accept or reject.
  - It's a first-applicable group with several undetermined members, since it would be undetermined if just a later one turned out to apply. If they all point the fallback's way, so does its doubt.
- So a group can fall back while members that could only agree with it are undetermined. Their duties are pending as usual.
- The groups above treat a fallback's verdict like any other accept or reject, and it has no duties. It adds no step to the trace. The group's own step is marked, and its line ends with ", by fallback", only if the fallback became its verdict.
- A verdict may stand while duties are in doubt. The pending duties show that.
- Nesting has no limit, so a policy that's deep enough overflows the stack and panics.
- A rule's duties are pending if it applies or can't be evaluated, it hasn't carried, and no group above it blocks it. Each entry gives the duty, the rule's name and its effect, in the policy's order, with repeats kept. A group blocks a rule that's one of its members, or inside one, in just these cases:
  - Rejection first: the rule's effect is accept, and another member rejects.
  - Acceptance first: the rule's effect is reject, and another member accepts.
  - First applicable: an earlier member accepts or rejects.
  - Exactly one: another member accepts or rejects.
- The needed facts are those lacked by rules that matter, once each, in the order in which those rules name them. A decision with none is final. The top of the policy matters, and a member of a group that matters does too if either is true:
  - It has a pending duty, itself or at any depth.
  - Both it and the group are undetermined. This doesn't count in an exactly-one group where several members accept or reject, or after a first-applicable group's first accept or reject.
- Both lists go by those rules alone, so they may hold something that turns out not to count, and a final decision may still have pending duties.
- Within a rule, needed facts come in the order of its missing facts: a mention in a part of the condition that's already settled doesn't count.
- Gathering only what's needed starts from the facts that I give, and each time asks about the first needed fact that it hasn't yet asked about, judged on all that's known by then. It never asks about a fact that I gave, or about one twice. An unavailable fact stays unknown, and a lookup that fails ends it with that failure. It returns all of my facts, even those that the policy doesn't mention, and then the answers.
- Every rule is evaluated, even one that can't affect the verdict, such as one after the winner of a first-applicable group. So it's in the trace, and the facts that it lacks are listed as missing.
- A first-applicable group is undetermined if an undetermined member comes before its first accept or reject, even when both point the same way, since it isn't known whose duties apply.
- A duty that two winning rules both carry is returned twice.
- Only rules have conditions and duties. A group has neither.
- An empty group gives its fallback, or is not applicable if it has none. An empty `:all_of` holds, and an empty `:any_of` doesn't.
- The parts of a condition are evaluated separately, so "this fact or its negation" can't be told while the fact is missing.
- Names are only labels for the trace, and needn't be unique.
