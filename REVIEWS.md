# Reviews

## 2027-01-09, of 55313d7
All of it was run on the program from `stet build`.

**What was tried, with no fault found**
- 4,800 random steps against a model written for this review: questions, checks, `WRITE`, `APPROVE`, `REJECT`, `FORGET`, stops and kills. Every reply matched, and so did all 902 proposals, with and without ranges.
- `WRITE` with odd text, at the edge of each limit, split across packets, cut short and from strangers. 500 rounds of two `WRITE`s and two `ANSWER`s at once, on four connections.
- Pasting 4,000 rules, 1,000 waiting customers, floods of resets and of questions, a wait of nearly six minutes, and SIGTERM during a search of 30,000 answers.
- Failing writes, and a data folder that's in use, reached by a link, replaced while in use, or has a file cut short or removed.

### Bugs
Both need memory to be short. A *large answer* below has 11 facts of 64 bytes and 500 bytes of advice, and no two are alike.

**1. Waiting customers lock her out once her history is long.**
- *Input:* With `STET_MEMORY=96M`, she answers large questions until she gets `ERR down`, at about 44,900. Then 1,000 customers, 100 from each address, send a line such as `ASK age=7 budget=7 to=aunt`, and wait. She signs in on a new connection.
- *Right answer:* She's shown the questions and can use `REJECT`. Any customer that there's no room for gets `ERR busy`. README.md has her go on working on a full store, and warns of cut connections only at 16 MB or after many `FORGET`s. Strangers shouldn't be able to keep her from stopping a rule.
- *What it did:* `LOGIN` got `OK`, and then her connection was reset, in four tries of four over ten seconds.
- At 24 MB the same happens before the store is full, with 8,000 large answers and the 310 customers that are let in. On a full store there, about the 155th customer reset the connection that she already had open, and in one run 152 of 200 customers were reset with no `ERR`. It happens at 48 MB too, and didn't at 256 MB. She can get in again once the customers have gone.

**2. Her own rules lock her out, even after a restart, and go on answering.**
- *Input:* With `STET_MEMORY=24M`, she sends `WRITE to=dad => socks`, and `WRITE age:20..29 budget:10..50 to=pN => a nice gift` for 1,000 values of N. She answers large questions until `ERR down`, at about 10,300. She signs out, and signs in again to send `REJECT 1`.
- *Right answer:* `OK`. NOTES.md says that a full store keeps room for `REJECT`, and that the search is the first thing to run out of room. A `WRITE` that there's no room for should get `ERR down`.
- *What it did:* Each sign-in was reset, four times before a restart and four times after it. `ASK to=dad` still got `ADVICE socks`, so a rule that she can't stop answers with no checks. Only a restart with more memory let her in.
- 300 such rules lock her out until a restart, and 130 don't. No answers are needed: on an empty store, the 2,400th `WRITE` of 12 facts of 64 bytes and 500 bytes of advice reset her connection, with no `ERR down` before it. After 8,000 large answers, about the 4,090th short rule did.

### For the owner to decide
Each of these was seen. Most are deliberate, or are named in README.md or NOTES.md, but could hurt someone.
1. **A contradiction that can't be saved is lost at a stop.** With writes failing, she answers `tea` to a check of `to=dad => socks`, and gets `ERR down`. After SIGTERM or a kill, the next start gives `ADVICE socks` again, and doesn't tell her. Nor can she stop a rule by `REJECT` while writes fail.
2. **An old answer that got `ERR down` overrules a later `WRITE`.** She answers `tea` to `to=dad` during an outage, and the customer times out. Once the disk is back, `HISTORY` and `FORGET to=dad => tea` both give `OK 0`, and `WRITE to=dad => socks` gets `OK 1`. Within seconds the relay saves `tea` and suspends the new rule, and writing it again gets `ERR disagrees`. Should her later word win?
3. **A written rule doesn't answer a customer who is waiting on a check.** She sees a check of `to=dad => socks`, sends `REJECT 1`, and writes `to=dad => tea`. That customer gets `tea` only when all of `--wait` has passed. NOTES.md says both that a waiting customer gets a new rule's advice at once, and that a sampled one waits for her.
4. **One unanswered check puts off all of that rule's others.** With `--check-every 3`, the rule answered 5,000 questions in a row while a check was waiting, though its customer had gone. That lasts until she answers it, or for `--wait`.
5. **A conflict can get `ERR busy`, though SPEC.md says that it goes to her.** 100 conflicts from one address do that, even if their customers have hung up. So do ordinary questions, if they use up the connections. With a hard limit of 1,024 open files only about 350 customers fit, and at 24 MB about 310. The rules then answer no new connection either.
6. **A late answer can be refused for the customer who left most recently.** One customer asks, 1,000 others ask and are reset, and then the first times out. Her answer to the first gets `ERR missing` at once, while one to the earliest of the others gets `OK late`. So "the last 1,000" in NOTES.md goes by when they asked, and not by when they stopped waiting.
7. **A store that's cut short after a crash opens with what's left.** After a kill, cutting the end off data/state.1 lost confirmed answers and a `REJECT`, and that rule answered again. The log reported only a few torn bytes, or for one cut nothing. After an orderly stop, a cut that loses data is refused with exit code 4.
