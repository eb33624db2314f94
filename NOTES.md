# Notes

## Open questions
- **Should `APPROVE` or `WRITE` of a held rule set it free?** It's approved already, so it doesn't *become* approved, and the unsaved answer still holds it and is still retried. To overrule that answer, she can answer its question again, or `REJECT` the rule and then approve it.

## Rules that must always hold
1. No rule answers my customers until I have approved or written it, and nobody else can approve one.
2. A rule that's proposed or approved agrees with every recorded answer of mine that it covers, whether or not it has a range.
3. When my rules disagree about a question, I get the question.
4. Once I contradict a rule, it answers nobody until I approve or write it again or replace that unsaved answer, unless the relay ends before it can save that.
5. While I'm signed in, I keep getting a sample of each approved rule's cases, however often the relay restarts.
6. A customer gets the answer to their own question, and never to someone else's.
7. An answer or a decision of mine that was confirmed is never lost.
8. No answer is recorded twice, or passed on before it's saved.
9. A proposed range never reaches beyond what I've answered. For as long as it's proposed, each end is a number in a recorded answer that the rule covers.
10. A rule with a range never answers a question that has no number of that name inside it.
11. Nobody but me can write a rule.
12. A rule that I write has just the conditions and the advice that I sent.
13. Writing the same rule again never makes a second one.
14. `ERR disagrees` shows me answers that contradict the rule, at least one, and no others. Nobody else sees them.
15. An answer that got `ERR down` is never saved by itself because of a rule approved afterwards.
16. At 24 MB or more, however many customers wait and whatever I've saved under that limit, I can sign in and stop a rule.

## Other rules
- Only the founder signs in. Customers don't.
- A condition is an exact `name=value` fact, or a range. There are no negations. Conditions are listed in byte order, as written, so `budget:10..20` comes before `budget:5..9`.
- A range's name, like one in `--numbers`, is any that a fact could have. So a range may be longer than a fact's 64 bytes.
- A rule keeps its meaning, whatever `--numbers` says later.
- Two answers are alike when they're the same text, apart from spacing. `Socks` contradicts `socks`.
- The relay never drops an answer by itself. After a change of mind, her old answers block the new rule until she strikes them out with `FORGET`.
- All history is kept in memory. The search is the first thing to run out of room, and then only the log says why there are no more proposals.
- A proposal needs `--min-examples` answers that no proposed or approved rule explains yet, though `SUPPORT` and `EXAMPLE` draw on all that it covers. The rule that explains most comes first, and ties go to fewer conditions, then to a rule with no range, and then to byte order of the conditions.
- A proposal has one range at most, on a name in `--numbers` that none of its other conditions has. Among the answers that meet those others, both ends are numbers of that name, and moving either out to the next such number would cover different advice. Explained answers can widen it, and an answer counts once, however many numbers it has.
- A rule never stretches. A wider range is a new rule, with a new number, and the narrower rule stays as it is.
- A range's `EXAMPLE`s are the latest question at its low end, the latest at its high end, and then the latest others. None is shown twice, even if it's the latest at both ends.
- A proposed range is as wide as her answers allowed when its search began. A later answer beyond it doesn't hold it back.
- A contradiction anywhere in a range stops the whole rule. What's left on each side may then be proposed.
- At most ten proposals are open at once. Approving or writing a rule doesn't clear those that it makes needless.
- A search that fails, or gives its memory up to customers, is tried again five seconds later, with no command from her.
- A proposal that she contradicts is withdrawn, and its number is never used again.
- A suspended or rejected rule is never proposed again, and only `APPROVE` or `WRITE` brings it back. The answers that a rule had when she rejected it don't count toward another proposal, even in a search that's already running, though they can still rule one out.
- A written rule is an approved rule like any other. It needs no examples, and may have several ranges, on any names.
- Two rules are the same when their advice is alike and they have the same conditions, apart from order and repeats. Rules that only cover the same questions are different.
- A `WRITE` that gets `ERR disagrees` changes nothing, whether or not `RULES` lists that rule.
- `WRITE` of a rule that's approved already brings no news, and leaves its count toward a check as it is. `WRITE` of one that was withdrawn gives it a new number.
- A contradiction stops its rule as soon as the relay reads it. But a connection's commands are read one at a time, each after the last is saved, and `REJECT` and `FORGET` take effect once they're saved. So a rejected rule answers for as long as its `REJECT` takes to save, however many customers that is.
- `FORGET` suspends or withdraws each rule that would give a forgotten answer again.
- Approved rules that overlap and give the same advice don't conflict.
- A customer who is waiting when a rule is approved gets its advice at once, unless it's waiting on a check. That case doesn't count toward the sample.
- The sample goes by a count, and isn't random. So one customer who times its questions can be all that she's shown of a rule.
- A sampled customer waits for her, and gets her answer. If she leaves or doesn't answer in time, the rule answers after all.
- A check that's due is put off while she's signed out, while another of that rule's is waiting, or during a shutdown. The rule answers in the meantime, and those cases are counted too.
- A restart never puts a check off. After an orderly stop, each rule's count goes on where it was, against the `--check-every` now given. A check that the stop drops isn't made again.
- After a crash or a power failure, or if the counts weren't saved or can't be read, every rule that she has approved, written or rejected is due for a check.
- The relay starts on a full disk, but not on one that fails to sync, or to remove the saved counts. The first start on data from before ranges also needs a little room.
- A check doesn't show her the rule's advice, so that it can't sway her.
- A full store keeps some room for `REJECT`, `FORGET` and any answer that suspends or withdraws a rule.
- A `FORGET` is all or nothing. Just after a restart on a full store at 24 MB, one of 500 large answers may be refused where one of 250 works.
- Any change that there's no memory for gets `ERR down`, and she stays signed in. `APPROVE`, and `WRITE` of a listed rule, still work on a full store.
- Where memory is short, rule 16 comes before rules 3 and 5: a conflict or a check that's due gets `ERR busy`, no rule answers it, and the check stays due.
- If an answer can't be saved, she gets `ERR down`, and the customer goes on waiting. It holds the rules that it contradicts and that have been approved ever since, which answer nobody. A new answer to that question replaces it, and holds every approved rule that it contradicts.
- While an unsaved answer holds an approved rule, the relay tries to save it every two seconds, whether or not she's signed in. Once saved, it counts as if she had sent it again, so it stops later rules too. It's tried once more at an orderly stop, after the waiting customers have been told `ERR closing`.
- Any other unsaved answer waits for her to send it again. That includes one whose rule has since been rejected or suspended, so only the first of several that hold one rule is saved by itself. She should resend any that got `ERR down`.
- An answer that she sends during a retry of that question takes effect when the retry ends. It gets `ERR missing` if the old answer was saved, and otherwise replaces it.
- 1,000 questions may wait at once, and 100 from one address. Checks get in even then, and conflicts are counted apart, with the same limits. Past those, a conflict gets `ERR busy`, and no rule answers it.
- She can still answer 1,000 questions whose customers stopped waiting, and those answers count like any other. They're the last to have been asked, and not the last to have been left. On a full store that number stops growing at 64. A restart drops all questions.
- A customer that closes its connection can't be told from one that has only finished sending, so its question stays until the wait is over. If the connection is reset, its question is closed within a tenth of a second, unless it's a check.
- She may be signed in several times. The first answer to a question is the one that counts.
- A connection is closed after a line that's too long or takes over 30 seconds to arrive, a failed `LOGIN`, a customer's line that isn't `ASK`, or five idle minutes unless it's hers.
