# Reviews

## 2027-01-09, of 55313d7
All of it was run on the program from `stet build`.

**What was tried, with no fault found**
- 4,800 random steps against a model written for this review: questions, checks, `WRITE`, `APPROVE`, `REJECT`, `FORGET`, stops and kills. Every reply matched, and so did all 902 proposals, with and without ranges.
- `WRITE` with odd text, at the edge of each limit, split across packets, cut short and from strangers. 500 rounds of two `WRITE`s and two `ANSWER`s at once, on four connections.
- Pasting 4,000 rules, 1,000 waiting customers, floods of resets and of questions, a wait of nearly six minutes, and SIGTERM during a search of 30,000 answers.
- Failing writes, and a data folder that's in use, reached by a link, replaced while in use, or has a file cut short or removed.

### Bugs
Both need memory to be short. A *large answer* below has 11 facts of 64 bytes and 500 bytes of advice, and no two are alike.

**1. Waiting customers lock her out once her history is long.**
- *Input:* With `STET_MEMORY=96M`, she answers large questions until she gets `ERR down`, at about 44,900. Then 1,000 customers, 100 from each address, send a line such as `ASK age=7 budget=7 to=aunt`, and wait. She signs in on a new connection.
- *Right answer:* She's shown the questions and can use `REJECT`. Any customer that there's no room for gets `ERR busy`. README.md has her go on working on a full store, and warns of cut connections only at 16 MB or after many `FORGET`s. Strangers shouldn't be able to keep her from stopping a rule.
- *What it did:* `LOGIN` got `OK`, and then her connection was reset, in four tries of four over ten seconds.
- At 24 MB the same happens before the store is full, with 8,000 large answers and the 310 customers that are let in. On a full store there, about the 155th customer reset the connection that she already had open, and in one run 152 of 200 customers were reset with no `ERR`. It happens at 48 MB too, and didn't at 256 MB. She can get in again once the customers have gone.

**2. Her own rules lock her out, even after a restart, and go on answering.**
- *Input:* With `STET_MEMORY=24M`, she sends `WRITE to=dad => socks`, and `WRITE age:20..29 budget:10..50 to=pN => a nice gift` for 1,000 values of N. She answers large questions until `ERR down`, at about 10,300. She signs out, and signs in again to send `REJECT 1`.
- *Right answer:* `OK`. NOTES.md says that a full store keeps room for `REJECT`, and that the search is the first thing to run out of room. A `WRITE` that there's no room for should get `ERR down`.
- *What it did:* Each sign-in was reset, four times before a restart and four times after it. `ASK to=dad` still got `ADVICE socks`, so a rule that she can't stop answers with no checks. Only a restart with more memory let her in.
- 300 such rules lock her out until a restart, and 130 don't. No answers are needed: on an empty store, the 2,400th `WRITE` of 12 facts of 64 bytes and 500 bytes of advice reset her connection, with no `ERR down` before it. After 8,000 large answers, about the 4,090th short rule did.

### For the owner to decide
Each of these was seen. Most are deliberate, or are named in README.md or NOTES.md, but could hurt someone.
1. **A contradiction that can't be saved is lost at a stop.** With writes failing, she answers `tea` to a check of `to=dad => socks`, and gets `ERR down`. After SIGTERM or a kill, the next start gives `ADVICE socks` again, and doesn't tell her. Nor can she stop a rule by `REJECT` while writes fail.
2. **An old answer that got `ERR down` overrules a later `WRITE`.** She answers `tea` to `to=dad` during an outage, and the customer times out. Once the disk is back, `HISTORY` and `FORGET to=dad => tea` both give `OK 0`, and `WRITE to=dad => socks` gets `OK 1`. Within seconds the relay saves `tea` and suspends the new rule, and writing it again gets `ERR disagrees`. Should her later word win?
3. **A written rule doesn't answer a customer who is waiting on a check.** She sees a check of `to=dad => socks`, sends `REJECT 1`, and writes `to=dad => tea`. That customer gets `tea` only when all of `--wait` has passed. NOTES.md says both that a waiting customer gets a new rule's advice at once, and that a sampled one waits for her.
4. **One unanswered check puts off all of that rule's others.** With `--check-every 3`, the rule answered 5,000 questions in a row while a check was waiting, though its customer had gone. That lasts until she answers it, or for `--wait`.
5. **A conflict can get `ERR busy`, though SPEC.md says that it goes to her.** 100 conflicts from one address do that, even if their customers have hung up. So do ordinary questions, if they use up the connections. With a hard limit of 1,024 open files only about 350 customers fit, and at 24 MB about 310. The rules then answer no new connection either.
6. **A late answer can be refused for the customer who left most recently.** One customer asks, 1,000 others ask and are reset, and then the first times out. Her answer to the first gets `ERR missing` at once, while one to the earliest of the others gets `OK late`. So "the last 1,000" in NOTES.md goes by when they asked, and not by when they stopped waiting.
7. **A store that's cut short after a crash opens with what's left.** After a kill, cutting the end off data/state.1 lost confirmed answers and a `REJECT`, and that rule answered again. The log reported only a few torn bytes, or for one cut nothing. After an orderly stop, a cut that loses data is refused with exit code 4.

## 2027-01-09, of 67ee738
A second look at the same code, in places that the review above left out. All of it was run on the program from `stet build`. That review's bugs weren't tried again.

**What was tried, with no fault found**
- Real system calls made to fail or stall under an `ANSWER`: failed syncs, truncations and writes, and syncs of up to 130 seconds. Her connection reset, or SIGTERM sent, during such a save. A contradiction's last retry when a customer drags the shutdown out. No answer was recorded twice, or passed on unsaved.
- Data from the version before ranges, after a stop and after a kill, and going back to that version with and without a range. A port that's in use, extreme options and odd tokens.
- Kills at nine moments during and after a `FORGET` of 80,000 answers. It was all or nothing, along with its suspension.
- Sizes together: 2,000 written rules with 1,000 customers waiting, and 1,000 rules with 100,000 answers. The slowest command, a `FORGET` of them all, took six seconds, and customers were served meanwhile. Memory stayed level over 100,000 connections.
- A customer who sends 50,000 questions behind one that waits, half-closed connections, and news that arrives in the middle of her line. Emoji, right-to-left text and invisible characters as advice.
- 200 wrong tokens, and 3,600 silent or half-spoken connections to both ports with 1,024 open files. She could still sign in, and a waiting customer kept its place.

### Bugs
**1. An old slip blocks a rule, and she can't find it to strike it out.**
- *Input:* With the default options, she answers `wool sokcs` to `ASK to=dad`, and then `wool socks` to 20 more of the same. Nothing is proposed, so she sends `WRITE to=dad => wool socks`, and gets `ERR disagrees`. She sends `HISTORY to=dad` to see why.
- *Right answer:* Some way to see the slip. NOTES.md says of this very case that she "can find those answers with `HISTORY`, strike them out with `FORGET`, and write it again", and README.md says that `FORGET` is for a slip. `FORGET` needs the slip's exact text.
- *What it did:* It listed `PAST to=dad => wool socks` 20 times, and `OK 21`. No conditions can set the slip apart, since the questions are the same, and `FORGET to=dad` gets `ERR bad`. Unless she can guess her typo, the only way to see it is to strike out her 20 good answers, with `FORGET to=dad => wool socks`. Until then, every such customer goes on waiting for her.
- The same happens to `APPROVE` of a rule that a slip suspended. With varied questions the slip is hidden too (it was the fourth of 100 answers to `to=kid`, at ages 0 to 12), and she has to hunt for it by guessing narrower conditions.

**2. A search that's running proposes a rule from answers that she has just rejected.** This one is small, since the proposal answers nobody.
- *Input:* With `--numbers age,budget --check-every 1`, there are 50,000 unrelated answers of twelve facts, so a search takes two seconds. She has answered `socks` to `to=dad` at each age from 50 to 59, and written `to=dad => socks`. She answers `tea` to a check of `age=70 to=dad`, which suspends the rule, and 0.4 seconds later `REJECT 1` gets `OK`.
- *Right answer:* No proposal after that. NOTES.md says that the answers that a rule had when she rejected it don't count toward another, and it makes an exception for a running search only for written rules. A search that begins after the `REJECT` proposes nothing.
- *What it did:* Nearly two seconds after `RULE 1 rejected`, she got `RULE 2 proposed age:50..59 to=dad => socks` and `SUPPORT 2 10`, from just those ten answers.

### For the owner to decide
Each of these was seen. They follow from rules in README.md or NOTES.md, but could hurt someone.
1. **README.md tells her not to send again some answers that the relay never saves.** With writes failing, she answers `tea` to a check of `to=dad => socks`, and then to two `held` questions. All three get `ERR down`. README.md says that she needn't resend an answer that contradicts an approved rule. But only the first was saved, the other two customers got `ERR timeout`, and their answers were gone after a restart. That's the rule that you settled, and NOTES.md has it, so it's README.md that promises too much.
2. **Customers who take turns can hide a rule's cases from every check.** Questions about `age=90 to=dad` and `age=50 to=dad` came in turn, 2,000 in all. At the default `--check-every 10`, all 200 checks were of `age=50`. NOTES.md warns of a customer who times its questions, but this takes no ill will.
3. **On a stalled disk, a rule that she has stopped answers without limit.** While one sync took twelve seconds, the rule answered about 970 more questions after her `REJECT`, which was all that were sent. It did the same after a contradiction that she sent just behind another `ANSWER`. NOTES.md says "a few more customers".
4. **Striking out one slip can take good answers with it, for good.** She answers `tea` to 30 questions with `likes=tea to=dad`, and once by mistake to plain `to=dad`. The narrowest command that reaches the slip, `FORGET to=dad => tea`, gave `OK 31`. There's no warning and no undo.
5. **A proposal may go against a rule that she wrote, with no warning.** She writes `age:0..12 to=kid => lego`, and answers `a book` for kids of 13 to 17. The relay proposes `to=kid => a book`. Once that's approved, the next small child is a `conflict`, and her answer suspends it.
6. **One question, asked five times, makes a broad proposal.** Five answers of `a razor` to `age=50 to=dad` gave `age=50 => a razor`, for any recipient, with `SUPPORT 1 5`. A customer's program that retries could do that. The only hint is that there's one `EXAMPLE`.
