# Reviews

## 2027-01-07, after fallbacks were added (b8c0abc)
One small bug, in the text of a trace. No wrong verdict, duty, pending duty, needed fact or question was found.

### What I tried
All of it was from a program that added the package with `stet add`.
- 150,000 random policies, with and without fallbacks, against a separate model of README.md's rules: the verdict, the duties, the missing, pending and needed lists in order, the text, and the questions that gathering asks. All agreed.
- For the 120,443 of those with at most three missing facts, every way of learning them, in the model. No verdict was overturned, no duty came as a surprise, and no final decision changed.
- 3,000,000 random policies through `gather_needed_facts`, comparing each question with a fresh decision. None differed, and none panicked.
- A million rules, 300,000 sibling groups and 100,000 levels, with each method and fallback, and facts that were true, false, unavailable or given in reverse order. No call took over 1.3 s. 100,000 levels also work inside a task, and 2,000 in JavaScript.
- Odd names and facts, and README.md's three examples, which print what it shows.
- Four slips planted in a copy of `gather_needed_facts`, since `stet prove` prints "Not proved, since this program doesn't build their code" for its three invariants. The prover passed none of them, and two failed on those very invariants, so they are being checked.

### Bugs
**1. A name that starts with a blank braille character passes for a deeper step (minor).** Only `explain()` and `Step.line()` are affected, and `decision.trace` is right.
- Input: "top" is acceptance first. It holds the rejection-first group "a", with the rule "signed", and then a rule named `"\u{2800}\u{2800}embargo"`. "signed" accepts if s, the other rule rejects if e, and both facts are true.
- Right answer: that name is in quotes. README.md says so of a name that "starts with a space or an invisible character", and rule 6 in NOTES.md says that no name can pass for another depth. U+2800 shows as a blank, and is often pasted in to get one.
- What it did: it left the name bare, so the embargo reads as a member of "a", a rejection-first group that accepted over its reject. A name that starts with U+1D159, another blank, is left bare too.
  ```text
  top [acceptance first]: accept, carried
    a [rejection first]: accept, carried
      signed: accept, carried
    ⠀⠀embargo: reject
  ```

### For the owner to decide
I saw each of these. They follow README.md or NOTES.md, but could hurt a user.
1. **A fallback waits for missing facts,** although the ticket says that it's given whenever no member accepts or rejects (open question 1 in NOTES.md). An "otherwise reject" list whose one accepting rule lacks its fact is undetermined. A caller that only stops on `:reject` would go ahead. I'd keep this, since the ticket's words would let "otherwise accept" pass an embargo that couldn't be checked.
2. **Rejects that overlap in an exactly-one group give no reject and no duties,** even under a group with fallback reject (open question 2). Fallbacks make that easier to meet. Take an exactly-one group of "embargo", which rejects with the duty [legal], and a silent group with fallback reject. It's undetermined, nothing is needed, and legal is never told.
3. **One team's "otherwise accept" can overrule another's outright reject.** Take an acceptance-first group of a silent group with fallback accept, and that same "embargo". It accepts, with no duties, although no rule accepted. The ticket asks for this.
4. **An accept can come before its duties are known,** and now with no rule having applied. A rejection-first group with fallback accept, whose only rule "export" [customs] lacks its fact, accepts with no duties. Only `pending` and `needed` show it, and README.md's first example and the demo go ahead without testing `needed`.
5. **A duty that two winning rules share is returned twice,** so a caller that does each one could charge a fee twice. NOTES.md says so, but README.md doesn't.
6. **Text can still mislead a reader.** A rule that lacks the fact "q, by fallback" has a line that ends with ", by fallback". A name with a look-alike colon, such as `"a\u{a789} accept, carried"`, isn't put in quotes.
7. **Deep nesting is a panic, and not a failure:** a million levels in a native build, and 3,000 levels of a condition in JavaScript. That matters to a caller that reads policies from outside.
