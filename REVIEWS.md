# Reviews

## 2027-01-07, after fallbacks were added (b8c0abc)
One small bug, in the text of a trace. No wrong verdict, duty, pending duty, needed fact or question was found.

### What I tried
All of it was from a program that added the package with `stet add`.
- 150,000 random policies, with and without fallbacks, against a separate model of README.md's rules: the verdict, the duties, the missing, pending and needed lists in order, the text, and the questions that gathering asks. All agreed.
- For the 120,443 of those with at most three missing facts, every way of learning them, in the model. No verdict was overturned, no duty came as a surprise, and no final decision changed.
- 3,000,000 random policies through `gather_needed_facts`, comparing each question with a fresh decision. None differed, and none panicked.
- A million rules, 300,000 sibling groups and 100,000 levels, with each method and fallback, and facts that were true, false, unavailable or given in reverse order. No call took over 1.3 s. 100,000 levels also work inside a task, and 2,000 in JavaScript.
- Odd names and facts, and README.md's three examples, which print what it shows.
- Four slips planted in a copy of `gather_needed_facts`, since `stet prove` prints "Not proved, since this program doesn't build their code" for its three invariants. The prover passed none of them, and two failed on those very invariants, so they are being checked.

### Bugs
**1. A name that starts with a blank braille character passes for a deeper step (minor).** Only `explain()` and `Step.line()` are affected, and `decision.trace` is right.
- Input: "top" is acceptance first. It holds the rejection-first group "a", with the rule "signed", and then a rule named `"\u{2800}\u{2800}embargo"`. "signed" accepts if s, the other rule rejects if e, and both facts are true.
- Right answer: that name is in quotes. README.md says so of a name that "starts with a space or an invisible character", and rule 6 in NOTES.md says that no name can pass for another depth. U+2800 shows as a blank, and is often pasted in to get one.
- What it did: it left the name bare, so the embargo reads as a member of "a", a rejection-first group that accepted over its reject. A name that starts with U+1D159, another blank, is left bare too.
  ```text
  top [acceptance first]: accept, carried
    a [rejection first]: accept, carried
      signed: accept, carried
    ⠀⠀embargo: reject
  ```

### For the owner to decide
I saw each of these. They follow README.md or NOTES.md, but could hurt a user.
1. **A fallback waits for missing facts,** although the ticket says that it's given whenever no member accepts or rejects (open question 1 in NOTES.md). An "otherwise reject" list whose one accepting rule lacks its fact is undetermined. A caller that only stops on `:reject` would go ahead. I'd keep this, since the ticket's words would let "otherwise accept" pass an embargo that couldn't be checked.
2. **Rejects that overlap in an exactly-one group give no reject and no duties,** even under a group with fallback reject (open question 2). Fallbacks make that easier to meet. Take an exactly-one group of "embargo", which rejects with the duty [legal], and a silent group with fallback reject. It's undetermined, nothing is needed, and legal is never told.
3. **One team's "otherwise accept" can overrule another's outright reject.** Take an acceptance-first group of a silent group with fallback accept, and that same "embargo". It accepts, with no duties, although no rule accepted. The ticket asks for this.
4. **An accept can come before its duties are known,** and now with no rule having applied. A rejection-first group with fallback accept, whose only rule "export" [customs] lacks its fact, accepts with no duties. Only `pending` and `needed` show it, and README.md's first example and the demo go ahead without testing `needed`.
5. **A duty that two winning rules share is returned twice,** so a caller that does each one could charge a fee twice. NOTES.md says so, but README.md doesn't.
6. **Text can still mislead a reader.** A rule that lacks the fact "q, by fallback" has a line that ends with ", by fallback". A name with a look-alike colon, such as `"a\u{a789} accept, carried"`, isn't put in quotes.
7. **Deep nesting is a panic, and not a failure:** a million levels in a native build, and 3,000 levels of a condition in JavaScript. That matters to a caller that reads policies from outside.

## 2027-01-07, a second look at the same code (7917ba7)
No new kind of bug was found, and no wrong verdict, duty, pending duty, needed fact or question. The bug above is still open, and more names set it off.

### What I tried
I looked where the review above didn't, again from programs that added the package with `stet add`.
- Facts and duties that aren't numbers, which the proofs don't cover: 12 types, among them text, optionals, tuples, lists, records, recursive variants and `Frozen` values. On 30,000 random policies each, the decision and both ways of gathering matched the same policy with numbers.
- 300,000 random policies that were then reordered, wrapped in groups of one member, or put in a group twice. The verdict, the duties and the needed facts stayed as they should. No duty was later owed more times than it had been owed or pending.
- 110,635 gatherings whose lookup failed partway. Each passed on that failure and asked no more, and starting again from the answers so far gave the same facts.
- 200 tasks gathering from one policy at once, with lookups that sleep and that call the package themselves, on 100 policies.
- 60,000 long, narrow or one-sided policies, comparing each of 372,371 questions with a fresh decision.
- A million rules with long facts or facts that might hash badly, and binary trees of 524,287 steps. The work stayed in proportion. 200,000 rules also work in JavaScript and Wasm.
- 100,000 levels with large facts, and with a condition as deep again at the bottom. At three million levels, `tasks.isolated` catches the panic, and the next call works.
- Every Unicode character in a name and a fact. No control character, line separator or direction mark reached the text.
- A policy and a decision, written as JSON and read back. `stet release` passes for the package, and for a caller that says `must only panic explicitly`.

### Bugs
**1. A name that starts with a zero-width format character also passes for a deeper step (minor).** These are more inputs for the bug above, and this time the character isn't a blank. `decision.trace` is right.
- Input: "top" is acceptance first. It holds the rejection-first group "a", with the rule "signed", which always accepts, and then a rule that always rejects, named `"\u{fff9}  embargo"`. `"\u{13430}  embargo"` does the same.
- Right answer: that name is in quotes. README.md says so of a name that starts with an invisible character, and rule 6 in NOTES.md says that no name can pass for another depth. `wcwidth` gives both characters no width.
- What it did: it left the name bare, so the two spaces read as more indent, and the embargo as a member of "a". A name that starts with a combining mark, as in `"\u{301}  embargo"`, is left bare too, with just a stray accent to show for it.

### For the owner to decide
I saw each of these, and none is in the list above. The first five follow the tickets, README.md or NOTES.md, but could hurt a user.
1. **A fallback in a first-applicable group's member shuts out every later member, whatever the facts.** Put a team's group with fallback accept before an "embargo" that always rejects [legal]. If the team's rules are silent, the decision is a final accept with no duties. The ticket's case 4 asks for this, but nothing warns that the embargo can never count.
2. **Gathering can pay for lookups that can't count.** Take a first-applicable group of "licence", which has fallback reject and whose one accepting rule's fact is unavailable, and then 1,000 accepting rules with a fact each, all false. `gather_needed_facts` makes 1,001 lookups. A group with a fallback always applies, so the last 1,000 could never change the verdict or the duties.
3. **A rule that accepts if `:all_of([])` accepts everything.** A caller that builds the condition from a list of required approvals gets a final accept when that list is empty. NOTES.md says that an empty `:all_of` holds, but README.md doesn't.
4. **A certain rejection can go unreported, with its duty.** Take a first-applicable group of "scan", which rejects [legal] and lacks its fact, and "embargo", which rejects [legal] and applies. Either way it would reject with [legal], but it's undetermined with no duties for as long as the scan is unavailable.
5. **A lookup that fails loses the answers before it.** Both ways of gathering return only the failure, so a retry pays for them again unless the caller's lookup kept them.
6. **A misspelt field in a stored policy is dropped silently.** A caller can read a `Policy` with `json.decode`. With "fall_back" for "fallback", or "duty" for "duties", it loads with no fallback or no duties. README.md mentions reading policies from outside, and could point to `json.decode_strict`.
7. **Two of README.md's figures depend on more than it says.** Deciding on a million rules took about 0.5 s with numbers as facts, all missing, but 1.4 to 1.5 s with facts of 70 characters. A condition of 2,000 levels works in JavaScript, but panics in a Wasm development build, where 1,800 work.
