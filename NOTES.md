# Notes

## Open questions about the spec
None.

## Rules that must always hold
1. A rule that might have rejected never lets a rejection-first group accept, unless a group in between overrules it by its own method, just as it would an outright rejection.
2. Duties come only from rules whose verdict carried all the way to the top, and none of those rules' duties is lost.
3. Reordering a rejection-first or acceptance-first group never changes its verdict.
4. A verdict never rests on a guess: learning a missing fact can't overturn an accept, a reject or a "not applicable". So a group doesn't fall back where settling an undetermined member could give another verdict.
5. If a rule can't be evaluated, I'm told which facts it lacked, and never that a fact I gave is missing.
6. The trace tells the truth about the decision: it starts with the overall verdict, and marks as carried just the rules whose duties count. In its text, no name can pass for another step, depth or verdict, whatever characters it has, and a step's name and missing facts can be read back in just one way, apart from control characters. Look-alike characters inside quotes or in a missing fact can still fool the eye.
7. Gathering facts keeps each answer as given, and never takes an unavailable fact for false, or a failed lookup for an unavailable fact.
8. The work of a call, and the size of the trace's text, stay in proportion to the policy, however it's nested.
9. No duty takes me by surprise: whatever facts I learn later, each duty that's then owed was already owed, or was pending with that verdict as its effect.
10. Learning only facts that aren't needed never changes the verdict or the duties. So gathering only what's needed gives the same verdict and duties as looking up everything.
11. A group with a fallback is never not applicable.
12. A group's fallback never changes its verdict when one of its members accepts or rejects.
13. A group doesn't fall back over an exactly-one conflict, since that would hide a fault in the policy.

## Other rules that a user would notice
- Only rules have conditions and duties. A group has neither.
- Names are only labels for the trace, and needn't be unique.
- Every rule is evaluated, even one that can't affect the verdict, such as one after the winner of a first-applicable group. So it's in the trace, and the facts that it lacks are listed as missing.
- The parts of a condition are evaluated separately, so "this fact or its negation" can't be told while the fact is missing.
- Within a rule, needed facts come in the order of its missing facts: a mention in a part of the condition that's already settled doesn't count.
- Gathering only what's needed returns all of my facts, even those that the policy doesn't mention, and then the answers.
