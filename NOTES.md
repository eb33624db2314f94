# Notes

## Open questions
- **What happens to old answers after a change of mind?** A proposal has to agree with every recorded answer, so her old answers would block the new rule for ever. The relay never drops one by itself. She strikes them out with `FORGET`.
- **Does a sampled customer wait for her?** Yes, and gets her answer. If she leaves or doesn't answer in time, the rule answers after all.
- **What is a condition?** That the question has an exact `name=value` fact. There are no ranges and no negations, so a program should send `budget=low` and not `budget=23`.
- **When are two answers alike?** When they're the same text, apart from spacing. `Socks` contradicts `socks`.
- **Does a conflict reach her however many others are waiting?** No. Past 1,000 waiting conflicts, or 100 from one address, the customer gets `ERR busy`, and no rule answers. With no limit, anyone who found a conflict could flood her.
- **How soon is "immediately"?** A contradiction stops its rule as soon as the relay reads it. But a connection's commands are read one at a time, each after the last is saved, and `REJECT` and `FORGET` take effect once they're saved. So on a slow disk a rule may answer a few more customers.
- **Should the sample be random?** It goes by a count. So one customer who times its questions can be all that she's shown of a rule.
- **How long a history should be kept?** All of it is, in memory. The search is the first thing to run out of room, and then only the log says why there are no more proposals.
- **Do customers sign in?** No. Only the founder does.

## Rules that must always hold
1. No rule answers my customers until I have approved it, and nobody else can approve one.
2. A rule that's proposed to me agrees with every recorded answer of mine that it covers.
3. When my rules disagree about a question, I get the question.
4. Once I contradict a rule, it answers nobody until I approve it again or replace that unsaved answer, unless the relay ends before it can save that.
5. While I'm signed in, I keep getting a sample of each approved rule's cases, however often the relay restarts.
6. A customer gets the answer to their own question, and never to someone else's.
7. An answer or a decision of mine that was confirmed is never lost.
8. No answer is recorded twice, or passed on before it's saved.

## Other rules
- A proposal needs `--min-examples` answers that no proposed or approved rule explains yet, though `SUPPORT` and `EXAMPLE` draw on all that it covers. The rule that explains most comes first, and ties go to fewer conditions, and then to alphabetical order.
- At most ten proposals are open at once.
- A proposal that she contradicts is withdrawn, and its number is never used again.
- A suspended or rejected rule is never proposed again, and only `APPROVE` brings it back. The answers that a rule had when she rejected it don't count toward another proposal, though they can still rule one out.
- `FORGET` suspends or withdraws each rule that would give a forgotten answer again.
- Approved rules that overlap and give the same advice don't conflict.
- A customer who is waiting when a rule is approved gets its advice at once. That case doesn't count toward the sample.
- A check that's due is put off while she's signed out, while another of that rule's is waiting, or during a shutdown. The rule answers in the meantime, and those cases are counted too.
- A restart never puts a check off. After an orderly stop, each rule's count goes on where it was, against the `--check-every` now given. A check counts from when it's put on her desk, even if the stop then drops it.
- After a crash or a power failure, or if the counts weren't saved or can't be read, every rule that she has approved or rejected is due for a check.
- The relay starts on a full disk, but not on one that fails to sync, or to remove the saved counts.
- A check doesn't show her the rule's advice, so that it can't sway her.
- A full store keeps some room for `REJECT`, `FORGET` and any answer that suspends or withdraws a rule.
- A `FORGET` is all or nothing. If there's no memory for it, she gets `ERR down` and stays signed in. While memory is very short, it first waits two seconds for some to be freed.
- If an answer can't be saved, she gets `ERR down`, and the customer goes on waiting. It holds the approved rules that it contradicts, which answer nobody. A new answer to that question replaces it.
- While an unsaved answer holds an approved rule, the relay tries to save it every two seconds, whether or not she's signed in. Once saved, it counts as if she had sent it again. It's tried once more at an orderly stop, after the waiting customers have been told `ERR closing`.
- Any other unsaved answer waits for her to send it again. That includes one whose rule has since been rejected, or suspended by another answer.
- An answer that she sends during a retry of that question waits for the retry to end. It gets `ERR missing` if the old answer was saved, and otherwise replaces it.
- 1,000 questions may wait at once, and 100 from one address. Checks get in even then, and conflicts are counted apart, with the same limits.
- She can still answer the last 1,000 questions whose customers stopped waiting, and those answers count like any other. A restart drops all questions.
- A customer that closes its connection can't be told from one that has only finished sending, so its question stays until the wait is over. If the connection is reset, its question is closed at once, unless it's a check.
- She may be signed in several times. The first answer to a question is the one that counts.
- A connection is closed after a line that's too long or takes over 30 seconds to arrive, a failed `LOGIN`, a customer's line that isn't `ASK`, or five idle minutes unless it's hers.
