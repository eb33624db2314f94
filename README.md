# The Founder Behind the Curtain

This is a relay for a gift advice service. Customers' programs send it short questions over TCP. It passes each one to the founder, sends back her answer and remembers it. When she always answers alike under one to three conditions, it proposes a rule. A rule that she approves, or writes herself, then answers in her place, and she still gets a sample of its cases, in case she changes her mind.

## Try it
Build the relay and start it.

    stet build
    FOUNDER_TOKEN=a-long-random-secret tmp/main --listen 127.0.0.1:7000 --founder 127.0.0.1:7001 --min-examples 2

In two other terminals, run `nc 127.0.0.1 7000` as a customer and `nc 127.0.0.1 7001` as the founder. Type what follows each `>`, using the question codes that you're shown.

    customer, port 7000         founder, port 7001
                                > LOGIN a-long-random-secret
                                OK
    > ASK to=dad age=50         QUESTION 4kq2ma new age=50 to=dad
                                > ANSWER 4kq2ma wool socks
    ADVICE wool socks           OK
                                CLOSED 4kq2ma
    > ASK to=dad age=60         QUESTION r07c1e new age=60 to=dad
                                > ANSWER r07c1e wool socks
    ADVICE wool socks           OK
                                CLOSED r07c1e
                                RULE 1 proposed to=dad => wool socks
                                SUPPORT 1 2
                                EXAMPLE 1 age=60 to=dad
                                EXAMPLE 1 age=50 to=dad
                                > APPROVE 1
                                OK
                                RULE 1 approved to=dad => wool socks
    > ASK to=dad age=70
    ADVICE wool socks
                                > WRITE to=kid age:0..12 => a lego set
                                OK 2
                                RULE 2 approved age:0..12 to=kid => a lego set
    > ASK to=kid age=7
    ADVICE a lego set

| Option | Default | What it sets |
|-|-|-|
| `--data DIR` | `data` | Where answers and rules are saved |
| `--min-examples N` | 5 | How many answers a proposal needs |
| `--numbers age,budget` | none | One to four different names of facts that are amounts. A new proposal may have one range, on one of these |
| `--check-every N` | 10 | One in this many of a rule's cases goes to her as a *check* |
| `--wait TIME` | `2m` | How long a customer waits for her |

Nothing is encrypted, so keep the founder's port on loopback or behind a tunnel. Stop the relay with SIGTERM.

## Using it
A request is one line of words. A *fact* is `name=value`, and a question is some facts in any order. A *condition* is a fact that a question has to have, or a *range* such as `budget:20..45`. A question meets a range if any of its facts of that name is a number inside it, ends included. A rule *covers* the questions that meet all of its conditions.

**A customer** doesn't sign in. It sends `ASK facts`, one question at a time, and gets `ADVICE advice` or `ERR reason`. It isn't told who answered.

**The founder** sends `LOGIN token` first, and her token may have spaces in it. Each reply ends with a line that begins `OK` or `ERR`, and src/refusal.stet explains each `ERR`.

| Command | What it does |
|-|-|
| `ANSWER code advice` | Saves her answer, and passes it on. `OK late` means that it was saved, but the customer had stopped waiting |
| `APPROVE n` | Puts a proposed, suspended or rejected rule into use |
| `WRITE conditions => advice` | Puts a rule of her own into use, and replies `OK n` with its number. If that rule is listed already, it's that one that's approved |
| `REJECT n` | Turns a rule down, or takes an approval back. The rule goes on answering until that's saved |
| `FORGET conditions => advice` | Strikes out every answer with that advice to a question that meets those conditions, and replies `OK count` |
| `RULES` | Lists a `RULE` line for each rule, and then `OK count` |
| `HISTORY [conditions]` | Lists the latest 20 answers to questions that meet those conditions, as `PAST facts => advice`, and then `OK total` |

Between replies she gets news. When she signs in, that's every rule and every waiting question.

| News | What it means |
|-|-|
| `QUESTION code why facts` | This question needs her answer. `why` is `new` if no rule covers it, `conflict` if its rules disagree, `check` if it's a sample, or `held` if she has contradicted its rule and that isn't saved yet |
| `CLOSED code` | It no longer needs her answer |
| `RULE n status conditions => advice` | The rule is now `proposed`, `approved`, `suspended`, `rejected` or `withdrawn` |
| `SUPPORT n count`, `EXAMPLE n facts` | A proposal covers this many answers, and these are up to three of their questions |

A rule that comes into use answers the waiting customers at once, apart from those who are waiting on a check.

### When she changes her mind, or makes a slip
An answer that contradicts a rule *stops* it, which suspends an approved rule and withdraws a proposal. A `FORGET` stops the rules that would give a forgotten answer again.

If recorded answers contradict a rule, `APPROVE` and `WRITE` list the latest 20 of them, the latest first, and reply `ERR disagrees`. The relay never drops an answer by itself, so she has to strike those out with `FORGET`, and try again.

### When an answer can't be saved
**Send again any `ANSWER` that got `ERR down`.** If it has been saved meanwhile, that gets `ERR missing`.

An unsaved answer *holds* each rule that it contradicts and that has been approved ever since. A held rule answers nobody. The relay saves an answer by itself only while it holds a rule, and does so within ten seconds of writes working again, or at an orderly stop. That suspends the rule, so of several answers against one rule, only the first is saved by itself. **A contradiction is lost if the relay ends before it could be saved,** and its rule is back in use at the next start.

### Restarts and backups
A restart drops all waiting questions. An orderly stop saves each rule's count toward its next check in DIR/counts.json, which the next start reads and removes. Without that file, as after a crash, checks come early and never late. So don't restore it from a backup, and remove it if you go back to a version that doesn't know it.

Data from before ranges opens as it is, though that first start needs a little room on the disk. Once a rule with a range has been saved, going back to an older version takes a backup.

## What's proved
The numbers are those of the rules in NOTES.md.
- **Approval (1).** A rule's advice is given only if that rule is approved and covers the question. Only her `APPROVE` or `WRITE` of it approves it, on a connection where her token was accepted. A number never comes to stand for a different rule.
- **Agreement (2, 10).** Each proposed or approved rule agrees with every recorded answer that it covers. When a rule of hers is turned down for that, the refusal holds one to twenty answers, all recorded and all against it.
- **Conflicts (3).** The rules can answer a question exactly when an approved rule covers it, all such rules agree, and none is held. Any other question goes on her *desk*, the list of those that wait for her, unless that's full. Even a customer who has waited gets a rule's advice only if the rules give it at the moment that it's handed to the connection.
- **Suspension (4).** Saving an answer stops just the rules that it contradicts, and a `FORGET` just those that would give a forgotten answer again. Any change that stops a rule may use the room that a full store keeps in reserve.
- **Retries (4, 7).** An answer counts as unsaved until it's saved or she replaces it. The relay saves one by itself only if it's her last to that question and still holds a rule, and never records it twice. Once its save has failed, no change makes it hold another rule, or frees one that stays approved.
- **Sampling (5).** Each question that the rules can answer on arrival counts toward a check of every rule that would answer it. It goes to her exactly when she's signed in, the relay isn't shutting down, and one of those rules has reached `--check-every` and has no check waiting. While its check waits, a rule may answer any number of questions. A check stays until she answers it, she leaves or the wait ends, even if its customer's connection fails.
- **Delivery (6, 7).** A customer gets either the rules' advice for its latest question, or her answer to that question's code. `ANSWER` records her advice with that question, and passes it on only once it's saved.
- **What's saved stays (7).** A command makes only the change that it asks for, and gets `OK` only once that's saved. No recorded answer is altered, and none is dropped unless it fits her `FORGET`. A rule's status changes only when she decides on it or stops it.
- **Ranges (8).** A range covers just the questions that have a number of that name inside it. Each end of a proposed range is a number in a recorded answer that the rule covers.
- **Writing (9).** When `WRITE` gets `OK n`, rule n is approved, and has just the conditions and the advice on her line. A listed rule keeps its number, any other gets the next, and no rule is ever listed twice.
- **Proposals.** When a rule is proposed, it has `--min-examples` answers that no proposed or approved rule would give, and that no rejected rule had when she rejected it.
- **Privacy.** Until her token is accepted, a connection to her port is sent only a fixed `ERR` line. A customer is sent only such a line or its own advice. What the rules say depends only on the approved ones that cover the question, and on whether those are held.

The proofs leave some things open.
- They don't say that a command succeeds, since any change can get `ERR down`. Nor do they say that anyone can connect or stay connected. Once connections or memory are used up, a customer gets `ERR busy` before anything above applies.
- They trust the library to check the token, and to read and write a connection. They trust the store too, and its files aren't checked against these rules when they're loaded. If a file is cut short after a crash, the relay may start without her latest answers and decisions.
- A code that has left the desk could be drawn again for another question, at odds of about one in a billion for each.
- Privacy doesn't cover the `ERR` for a connection that's turned away or a line that's too long. A customer can tell that the desk or memory is full, and can guess from the delay whether a rule answered.

## What's only tested
- **Reading and replying.** Splitting a line into words, accepting a well-formed one, and treating a rule as the same when its conditions are reordered or repeated are only tested. So are which `ERR` is sent, and what the news and the lists say, including that a question or the answers behind `ERR disagrees` reach her screen.
- **The search.** It's compared with trying every rule, with and without ranges. Other tests cover its examples, and that it resumes after a failure.
- **Timing.** Tests cover when a wait ends, that a waiting customer is woken, when retries happen, and that a failed answer is dated at its `ERR down`. They have customers and her connections act at once.
- **Failures.** Simulated crashes, power failures and full disks show that what was confirmed survives, that an answer which she sends again is recorded once, and that no restart puts a check off.
- **The relay as a whole.** src/model.tests compares it with a plain model over generated sessions.
- **Memory (11).** The scripts in test/ and slow/ run the built program with the largest lines, long histories, full stores and crowds.

## Limits
A line may have 2,048 bytes, and that includes `LOGIN` with her token. A question has 1 to 12 facts, and a rule 1 to 12 conditions. A fact has up to 64 bytes of `a-z 0-9 - _ .`, and advice up to 500 bytes of printable UTF-8. A number has one to nine digits and no leading zero, apart from `0` itself, and a range's first number is the lower. These are checked as each line is read.

The desk holds 1,000 waiting questions, and 100 from one address. Conflicts are counted apart, with the same limits, and checks always get in. She can also give a late answer to 1,000 questions whose customers have left, of which those that were asked first are dropped first. With 1,024 open files, about 350 customers can connect.

A long history slows the search, though customers are served in the meantime. These were measured with 100,000 answers.

| Work | What it took |
|-|-|
| A proposal, from answers that were chosen to be hard to search | Up to 20 seconds, and about 400 MB |
| A search with `--numbers age,budget`, and five facts in each answer | About five seconds |
| A search with twelve of the largest facts, four of them amounts, and answers that follow no rule | About a minute, and 460 MB |
| The largest `WRITE` | About 0.15 seconds |

### When memory is short
All of her history is kept in memory, whose limit is `STET_MEMORY` or else the machine's. At 24 MB or more she can sign in and stop a rule, with any number of customers and whatever she has saved under that limit. To keep that room, the relay refuses early. Any change that there's no memory for gets `ERR down`, and she stays signed in.

The search gives way first, since it copies her answers. Proposals then stop, and only the log says why. Her answers, her rules and the open connections share three quarters of the limit, so the store is full sooner during a crowd. A *large* answer or rule below has 11 or 12 facts of 64 bytes, and 500 bytes of advice.

| Limit | What happens past it | At 24 MB |
|-|-|-|
| Answers and rules | A new one gets `ERR down` | About 10,700 large answers, or 9,500 large rules |
| The reserve, which is another fiftieth for answers that stop a rule | The answer gets `ERR down`, and holds the rule. So does one that stops more rules than fit in memory at once | About 250 large answers |
| Customers' connections, at about 28 KB each | A new one gets `ERR busy`, and is closed | About 310, or 160 beside 8,000 large answers |
| The same beside a full store, at about one for each MB | The same | About 16, and 110 at 96 MB |
| Unsaved answers beside a full store | A question that would go to her gets `ERR busy`, even a conflict or a check | 64, as at any limit |
| Questions that she can answer late, beside a full store | Each new one takes the place of the oldest | 64, as at any limit |

Memory that has just been freed, as after a start, counts as in use for about two seconds, and a command or a question for her may wait that long. If there's still none to spare, the question gets `ERR busy`.

**A `FORGET` needs memory too.** It takes about 250 bytes for each answer that it strikes out. If there are over 2,000, it also copies the answers that stay between them, up to 8 KB for each gap. That and all else in use have to fit in about seven eighths of the limit, or it changes nothing and gets `ERR down`. She can then strike them out in parts, or restart with more memory.

At 24 MB, with answers of 700 bytes, a history of 16,000 can go at once. A full store of about 19,800 has room to strike out about 4,000 in a row, or 1,600 that are scattered. Just after a restart, a `FORGET` of 500 large answers was refused, and one of 250 worked. Striking out scattered answers may take memory and free none until the next start. So restart after a few of those on a full store, or further `FORGET`s and questions for her may be refused.

**She can still be cut off,** since the runtime stops any connection once 94% of the limit is in use. That can happen below 24 MB, or with data that was saved under a higher limit. It can also happen because connections to her own port aren't refused for memory. Beside a full store at 24 MB, 400 silent connections to that port cut her off, and 100 didn't. A change that's cut off may still be saved, so she should look at `HISTORY` before she sends an answer again.

## The code
All of it is in src/, and AGENTS.md says how to check it.
- **entrance** lets customers in, and **customer** and **founder** handle connections. **wire** has what those share.
- **commands** carries out what she sends, **reply** and **news** are what she gets, and **lines** words and sends her lists.
- **routing** decides who answers, **sampling** picks the checks, **counts** carries its counts across a restart, and **desk** holds the questions.
- **words** has facts and advice, **condition** has ranges, and **rule** says what a rule covers.
- **state** has the saved types. Its parts are **edits**, **queries**, **holding**, which says how an answer holds a rule, and **promises**, which has the terms of its claims.
- **changes** saves each change, **retries** saves a contradiction whose first save failed, and **room** decides who gets memory.
- **search** finds rules, and **learning** runs it in the background.
