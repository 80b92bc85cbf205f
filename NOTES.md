# Notes

## Open questions about the spec
- **Does a rule that might have rejected block a rejection-first group from any depth?** Here it blocks the group that it's in, and the groups further up for as long as the doubt is passed on. A group in between may settle the matter by its own method: an acceptance-first group with a member that accepts does accept, just as it would if the rule had rejected outright.
- **What does an exactly-one group give when several members apply?** Here it's undetermined, and counts as something that might have gone either way, even if the members agree. So a rejection-first group above it can't accept, and two members that both reject give no reject and no duties.
- **May a submission be accepted while a duty is in doubt?** Here it may. If one rule accepts and another that could only have accepted can't be evaluated, a rejection-first or acceptance-first group accepts, without the second rule's duties. That's so even if some duty is certain to be owed, as when the doubtful member is a first-applicable group that accepts either way. A reject can likewise come without the duties of a rule that might have rejected too. The facts are listed as missing, so a caller who can't risk that can wait until none are. The alternative is to stay undetermined until the duties are known.
- **Should there be a limit on nesting?** Here there's none, as the spec gives none, so a policy that's deep enough overflows the stack and panics. A limit would turn that into a failure, which every caller of `decide` would have to handle.

## Rules that must always hold
1. A rule that might have rejected never lets a rejection-first group accept.
2. Duties come only from rules whose verdict carried all the way to the top, and none of those rules' duties is lost.
3. Reordering a rejection-first or acceptance-first group never changes its verdict.
4. A verdict never rests on a guess: learning a missing fact can't overturn an accept, a reject or a "not applicable".
5. If a rule can't be evaluated, I'm told which facts it lacked, and never that a fact I gave is missing.
6. The trace tells the truth about the decision: it starts with the overall verdict, and marks as carried just the rules whose duties count. In its text, no name can pass for another step, depth or verdict.
7. Gathering facts keeps each answer as given, and never takes an unavailable fact for false, or a failed lookup for an unavailable fact.
8. The work of a call, and the size of the trace's text, stay in proportion to the policy, however it's nested.

## Other rules that a user would notice
- Every rule is evaluated, even one that can't affect the verdict, such as one after the winner of a first-applicable group. So it's in the trace, and the facts that it lacks are listed as missing.
- A first-applicable group is undetermined if an undetermined member comes before its first accept or reject, even when both point the same way, since it isn't known whose duties apply.
- A duty that two winning rules both carry is returned twice.
- Only rules have conditions and duties. A group has neither.
- An empty group is not applicable. An empty `:all_of` holds, and an empty `:any_of` doesn't.
- The parts of a condition are evaluated separately, so "this fact or its negation" can't be told while the fact is missing.
- Names are only labels for the trace, and needn't be unique.
