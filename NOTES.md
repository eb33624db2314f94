# Notes

## Rules that must always hold
1. No rule answers my customers until I have approved or written it, and nobody else can do either.
2. A rule that's proposed or approved agrees with every recorded answer of mine that it covers.
3. When my rules disagree about a question, I get the question.
4. Once I contradict a rule, it answers nobody until I put it back into use or replace that unsaved answer, unless the relay ends before it can save that. An answer that got `ERR down` is never saved by itself because of a rule approved afterwards.
5. While I'm signed in, I keep getting a sample of each approved rule's cases, however often the relay restarts.
6. A customer gets the answer to their own question, and never to someone else's.
7. An answer or a decision of mine that was confirmed is never lost. No answer is recorded twice, or passed on before it's saved.
8. A range never answers a question that has no number of that name inside it. For as long as it's proposed, each end is a number in a recorded answer that the rule covers.
9. A rule that I write has just the conditions and the advice that I sent, and writing it again never makes a second one.
10. `ERR disagrees` shows me answers that contradict the rule, at least one, and no others. Nobody else sees them.
11. At 24 MB or more, however many customers wait and whatever I've saved under that limit, I can sign in and stop a rule. This comes before 3 and 5: where there's no memory for a conflict or a check, no rule answers it, and the check stays due.

## Other rules

### Wording
- Two answers are alike when they're the same text, apart from spacing. `Socks` contradicts `socks`.
- Two rules are the same when their advice is alike and they have the same conditions, apart from order and repeats. Rules that only cover the same questions are different.
- Conditions are listed in byte order, as written, so `budget:10..20` comes before `budget:5..9`.
- A range's name, like one in `--numbers`, is any that a fact could have. So a range may be longer than a fact's 64 bytes.

### Proposals
- The rule that explains most answers comes first. Ties go to fewer conditions, then to a rule with no range, and then to byte order of the conditions.
- At most ten proposals are open at once, counting any that a later rule has made needless.
- A proposal's range is on a name that none of its other conditions has. Among the answers that met those others when the search began, moving either end out to the next number would cover different advice. Explained answers can widen it, and an answer counts once, however many numbers it has.
- A rule never stretches or shrinks, whatever `--numbers` says later. A wider range is a new rule with a new number. A contradiction anywhere in a range stops the whole rule, and what's left on each side may then be proposed.
- A range's `EXAMPLE`s are the latest question at its low end, the latest at its high end, and then the latest others. None is shown twice.
- A withdrawn proposal's number is never used again, even if she writes that rule.
- A suspended or rejected rule is never proposed again. The answers that a rule had when she rejected it can still rule another out.
- A search that fails, or gives its memory up to customers, is tried again five seconds later.

### Her commands
- A written rule needs no examples, and may have several ranges, on any names.
- `ERR disagrees` changes nothing, whether or not `RULES` lists that rule.
- `APPROVE` or `WRITE` of a rule that's approved already brings no news, leaves its count toward a check as it is, and doesn't free it if it's held.
- A contradiction stops its rule as soon as the relay reads it, and a `FORGET` once it's saved. But a connection's commands are read one at a time, each after the last is saved.
- She may be signed in several times. The first answer to a question is the one that counts.
- A full store keeps room for `REJECT`, `FORGET`, `APPROVE`, and `WRITE` of a listed rule.

### Checks
- The sample goes by a count, and isn't random. So one customer who times its questions can be all that she's shown of a rule.
- A check doesn't show her the rule's advice, so that it can't sway her. Its customer waits for her answer, but if she leaves or doesn't answer in time, the rule answers after all.
- A waiting customer that a new rule answers doesn't count toward the sample.
- A count that's carried across a restart is held against the `--check-every` now given. A check that the stop drops isn't made again.
- If the counts weren't saved or can't be read, every rule that she has approved, written or rejected is due for a check.

### Unsaved answers
- After `ERR down` the customer goes on waiting. While the answer holds a rule, the relay tries it every two seconds, whether or not she's signed in, and at an orderly stop after the waiting customers have been told `ERR closing`. Once saved, it counts as if she had sent it again, so it stops later rules too.
- A new answer to that question replaces it, and holds every approved rule that it contradicts. One that she sends during a retry takes effect when the retry ends, and gets `ERR missing` if the old answer was saved.

### Connections and starts
- A question that finds no room on the desk gets `ERR busy`, and no rule answers it.
- A late answer counts like any other.
- A customer that closes its connection can't be told from one that has only finished sending, so its question stays until the wait is over. If the connection is reset, its question is closed within a tenth of a second, unless it's a check.
- A connection is closed after a line that's too long or takes over 30 seconds to arrive, a failed `LOGIN`, a customer's line that isn't `ASK`, or five idle minutes unless it's hers.
- The relay starts on a full disk, but not on one that fails to sync, or to remove the saved counts.
