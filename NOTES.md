# Notes

## Open questions about the spec
- **Does a rule that might have rejected block a rejection-first group from any depth?** Here it blocks the group that it's in, and the groups further up for as long as the doubt is passed on. A group in between may settle the matter by its own method: an acceptance-first group with a member that accepts does accept, just as it would if the rule had rejected outright.
- **What does an exactly-one group give when several members apply?** Here it's undetermined, and counts as something that might have gone either way, even if the members agree. So a rejection-first group above it can't accept.
- **May a submission be accepted while a duty is in doubt?** Here it may. If one rule accepts and another that could only have accepted can't be evaluated, a rejection-first or acceptance-first group accepts, without the second rule's duties. Its facts are listed as missing, so a caller who can't risk that can wait until none are.

## Rules that must always hold
1. A rule that might have rejected never lets a rejection-first group accept.
2. Duties come only from rules whose verdict carried all the way to the top, and none of those rules' duties is lost.
3. Reordering a rejection-first or acceptance-first group never changes its verdict.
4. A verdict never rests on a guess: learning a missing fact can't overturn an accept, a reject or a "not applicable".
5. If a rule can't be evaluated, I'm told which facts it lacked, and never that a fact I gave is missing.
