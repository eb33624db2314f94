# The Founder Behind the Curtain

A relay for a gift advice service, over TCP. It passes customers' questions to the founder and remembers her answers. When she always answers alike under one to three conditions, it proposes a rule. One of them may be a range, such as `budget:20..45`. She can also write a rule herself. One that she approves or writes answers at once, apart from a sample that still goes to her.

## Try it
`stet build` writes the program to tmp/main.

    FOUNDER_TOKEN=a-long-random-secret tmp/main --listen 127.0.0.1:7000 --founder 127.0.0.1:7001 --min-examples 2

Connect to both ports with a tool such as `nc`. Below, `>` is what you type. Your question codes will differ.

    customer, port 7000         founder, port 7001
                                > LOGIN a-long-random-secret
                                OK
    > ASK to=dad age=50         QUESTION 4kq2ma new age=50 to=dad
                                > ANSWER 4kq2ma wool socks
    ADVICE wool socks           OK
                                CLOSED 4kq2ma
    > ASK to=dad age=60         QUESTION r07c1e new age=60 to=dad
                                > ANSWER r07c1e wool socks
    ADVICE wool socks           OK
                                CLOSED r07c1e
                                RULE 1 proposed to=dad => wool socks
                                SUPPORT 1 2
                                EXAMPLE 1 age=60 to=dad
                                EXAMPLE 1 age=50 to=dad
                                > APPROVE 1
                                OK
                                RULE 1 approved to=dad => wool socks
    > ASK to=dad age=70
    ADVICE wool socks
                                > WRITE to=kid age:0..12 => a lego set
                                OK 2
                                RULE 2 approved age:0..12 to=kid => a lego set
    > ASK to=kid age=7
    ADVICE a lego set

| Option | Default | |
|-|-|-|
| `--data DIR` | `data` | Where answers, rules and their counts are saved |
| `--min-examples N` | 5 | How many answers a proposal needs |
| `--numbers age,budget` | none | One to four different names of facts that are amounts. Only those get ranges in new proposals |
| `--check-every N` | 10 | One in this many of a rule's cases goes to her |
| `--wait TIME` | `2m` | How long a customer waits for her |

Stop it with SIGTERM, and it saves each rule's count toward its next check in DIR/counts.json. The next start goes on from there, and removes the file. Without it, as after a crash, checks come early and never late. So don't restore that file from a backup, and remove it if you go back to a version that doesn't know it.

Data from before ranges opens as it is, though that first start needs a little room on the disk. Once a rule with a range has been saved, going back to an older version takes a backup.

Nothing is encrypted, so keep the founder's port on loopback or behind a tunnel.

## The protocol
A request is one line of words, of up to 2,048 bytes. A *fact* is `name=value`, in up to 64 bytes of `a-z 0-9 - _ .`. *Facts* are 1 to 12 of them, in any order. *Advice* is up to 500 bytes of printable UTF-8.

A *number* is a value of one to nine digits, with no leading zero apart from `0` itself. A *range* is `name:low..high`, with two numbers, the first lower. A question meets it if any of its facts of that name is a number from `low` to `high`, ends included. *Conditions* are 1 to 12 facts or ranges, all of which a question has to meet.

**A customer** sends `ASK facts`, never a range, and gets `ADVICE advice` or `ERR reason`. It isn't told who answered. A connection's questions are handled one at a time.

**The founder** sends `LOGIN token` first. The token may have spaces in it, and has to fit on that line. Each reply ends with a line that begins `OK` or `ERR`.

| Command | What it does |
|-|-|
| `ANSWER code advice` | Saves her answer, and passes it on. `OK late` means that it was saved, but the customer was no longer waiting |
| `APPROVE n` | Puts a proposed, suspended or rejected rule into use, if no recorded answer contradicts it |
| `WRITE conditions => advice` | Puts a rule of her own into use, if no recorded answer contradicts it, and replies `OK n` with its number. If `RULES` lists that rule already, it's that one that's approved |
| `REJECT n` | Turns a rule down, or takes an approval back |
| `FORGET conditions => advice` | Strikes out every answer with that advice to a question that meets those conditions, and replies `OK count`. It's for a slip or a change of mind |
| `RULES` | Lists a `RULE` line for each rule, and then `OK count` |
| `HISTORY [conditions]` | Lists the latest 20 answers to questions that meet those conditions, as `PAST facts => advice`, and then `OK total` |

Between replies she gets news. On signing in, that's every rule and every waiting question.

| News | Meaning |
|-|-|
| `QUESTION code why facts` | It needs her answer. `why` is `new` (no rule), `conflict`, `check` (a sample) or `held` (she has contradicted its rule, and that isn't saved yet) |
| `CLOSED code` | It no longer does |
| `RULE n status conditions => advice` | The rule is now `proposed`, `approved`, `suspended`, `rejected` or `withdrawn` |
| `SUPPORT n count`, `EXAMPLE n facts` | How many answers a proposal covers, and up to three of their questions. For a range, those at its low and high ends come first |

src/refusal.stet explains each `ERR`. Before `ERR disagrees`, `APPROVE` and `WRITE` list the recorded answers that contradict the rule, as `PAST facts => advice`, the latest first and 20 at most. She can strike out a slip among them with `FORGET`, and try again.

**Send again any `ANSWER` that got `ERR down`.** If it has been saved meanwhile, that gets `ERR missing`. The relay saves one by itself only while it *holds* a rule, which is one that it contradicts and that has been approved ever since. That rule answers nobody, and the answer is saved within ten seconds of writes working again, or at an orderly stop. That suspends the rule, so of three unsaved answers against one rule, only the first is saved by itself. **A contradiction is lost if the relay ends before it could be saved,** and its rule is then back in use at the next start.

`REJECT` takes effect once it's saved, so the rule goes on answering for as long as that takes. A new rule answers the customers who are waiting, but not at once one who is waiting on a check. She can give a late answer to 1,000 questions whose customers have left, and those that were asked first are dropped first.

## When memory is short
The limit is `STET_MEMORY`, or the machine's. At 24 MB or more she can always sign in and stop a rule, with any number of customers and whatever she has saved under that limit. To keep that room, the relay refuses early. Her answers, her rules and the open connections share three quarters of the limit. A *large* answer or rule below has 11 or 12 facts of 64 bytes, and 500 bytes of advice.

| Limit | Past it | At 24 MB |
|-|-|-|
| Answers and rules | A new one gets `ERR down`, and she stays signed in | About 10,700 large answers, or 9,500 large rules |
| Answers that stop a rule, which may use another fiftieth | `ERR down`, and it holds the rule. So does one that stops more rules than fit in memory at once | About 250 large ones |
| Customers' connections, at about 28 KB each | A new one gets `ERR busy`, and is closed | About 310, or 160 beside 8,000 large answers |
| The same beside a full store, at about one for each MB | The same | About 16, and 110 at 96 MB |
| 64 unsaved answers beside a full store | A question that would go to her gets `ERR busy`, even a check | |
| 64 questions that she can answer late, beside a full store | Each new one takes the place of the oldest | |

Connections that are open count against her answers and rules, so the store is full sooner during a crowd. Memory that has just been freed, as after a start, counts as in use for about two seconds, and a command or a question for her may wait that long. If there's still none to spare, the question gets `ERR busy`. Connections to her own port aren't refused for memory, which is one more reason to keep it private.

**The limit on `FORGET`** is memory too. While it's being saved, it needs about 250 bytes for each answer that it strikes out. If there are over 2,000, it also needs a copy of the answers that stay between them, up to 8 KB for each gap. That and all else in use have to fit in about seven eighths of the limit. If they don't, it changes nothing, she gets `ERR down`, and she stays signed in. She can then strike them out in parts, or restart with more memory. At 24 MB, with answers of 700 bytes, a history of 16,000 can go at once. A store that's full, at about 19,800, has room to strike out about 4,000 in a row, or 1,600 that are scattered. There's less room just after a restart: a `FORGET` of 500 large answers was refused then, and one of 250 worked. Striking out scattered answers may free no memory until the next start, and can take some. After a few of those on a full store, restart the relay, or further `FORGET`s and questions for her may be refused.

## What's proved
The numbers are those of the rules in NOTES.md. The next section says what these leave out.
- **Approval (1).** A rule's advice is given only if that rule is approved and covers the question. A rule becomes approved only by `APPROVE` with its number, or `WRITE` with its conditions and advice, on a connection where her token was accepted. A number never comes to stand for a different rule.
- **Writing (9).** When `WRITE` gets `OK n`, rule n is approved, and has just the conditions and the advice on her line. A rule that was listed keeps its number, and any other gets the next. No other rule or answer is touched, and no rule is ever listed twice. That a rule counts as the same when she reorders or repeats its conditions is only tested.
- **Agreement (2, 10).** Each proposed or approved rule agrees with every recorded answer that it covers. When a rule of hers is turned down for that, the refusal holds one to twenty answers, all recorded and all against the rule. That they're the latest, and that they reach her, is only tested.
- **Proposals.** When a rule is proposed, it has `--min-examples` answers that no proposed or approved rule would give, and that no rejected rule had when she rejected it.
- **Ranges (8).** Each end of a proposed range is a number in a recorded answer that the rule covers. A question meets a range exactly when it has a number of that name inside it, so the rule answers no other question. Everything else here holds for rules with ranges too.
- **Conflicts (3).** The rules can answer a question exactly when an approved rule covers it, all such rules agree, and no unsaved answer of hers holds one of them. Any other question goes on her *desk*, the list of those that wait for her, unless 1,000 are waiting there, or 100 from that address. Conflicts are counted apart, so other questions can't take their room on the desk.
- **Suspension (4).** Saving an answer suspends or withdraws just the rules that it contradicts. `FORGET` does that to just the rules that would give a forgotten answer again. Any change that stops a rule may use the room that a full store keeps in reserve. An answer is *unsaved* from when the relay takes it until it's saved, or she answers that question again.
- **Retries (4, 7).** The relay saves an answer by itself only if it's the last that she gave to that question, and it still holds a rule. Once its save has failed, no change makes it hold another rule, or frees one that stays approved. That it's dated at the moment of its `ERR down` is only tested. A retry never records an answer twice, and it stops the same rules as her `ANSWER` would have.
- **No stale advice (3, 4).** Even a customer who has waited gets a rule's advice from the rules and the unsaved answers as they are at the moment that it's handed to the connection.
- **Sampling (5).** Each question that the rules can answer on arrival counts toward a check of every rule that would answer it. It goes to her, however full the desk is, exactly when she's signed in, the relay isn't shutting down, and one of those rules is due and has no check waiting. So while she's there, a rule answers fewer than `--check-every` new questions in a row, unless it has a check waiting. Then it may answer any number. A check stays on her desk until she answers it, she leaves or the wait ends, even if its customer's connection fails.
- **Delivery (6, 7).** A customer gets either the rules' advice for its latest question, or her answer to the code that this question was given. A code on the desk stands for one question, and `ANSWER` records her advice with that question. Her advice is passed on only once it's saved, and under no other code.
- **What's saved stays (7).** A command makes only the one change that it asks for, and gets `OK` only once that's saved. No recorded answer is altered, and none is dropped unless it fits her `FORGET`. A rule's status changes only by her `APPROVE`, `WRITE` or `REJECT` of it, or by a suspension or withdrawal as above.
- **Privacy.** Until her token is accepted, a connection to her port is sent only a fixed `ERR` line. A customer is sent only such a line or its own advice. Whether the rules can answer, and what they say, depends only on the approved rules that cover the question, and on whether unsaved answers hold them.

## Where the proofs stop
- **They don't say that a command succeeds.** They show that `WRITE` and `APPROVE` are turned down for disagreeing only if a recorded answer does contradict the rule. But any change can get `ERR down`. That a well-formed line is accepted, that a waiting customer is woken, and when a wait ends are only tested.
- **They don't say that anyone can connect, or stay connected.** Once the connections or the memory are used up, a customer gets `ERR busy` before anything above applies, even for a conflict or a check. With 1,024 open files, that's at about 350 customers. That she can get in when memory is short (11) is only tested.
- **They show that a question is on the desk, and not that it reaches her screen.** The news, which pairs each code with its question and each number with its rule, is only tested.
- **The desk doesn't outlast the relay,** and nor does an unsaved answer. Carrying the counts toward checks across a restart is only tested. A code that has left the desk could be drawn again for another question, at odds of about one in a billion for each.
- **They trust the store and its files.** Agreement, the ends of ranges and that no rule is listed twice are proved from an empty store onward, and aren't checked when its files are loaded. If a file is cut short after a crash, the relay may start without her latest answers and decisions.
- **They trust the library** to check the token, and to read and write a connection. They begin from a line's words, so splitting it into words, and joining those of her advice, are only tested.
- **Which `ERR` is sent is only tested.** The privacy claims don't cover the one that's sent when a connection is turned away or a line is too long. A customer can tell that the desk or memory is full, and can guess from the delay whether a rule answered.

The limits on facts, ranges and advice are checked at run time, as each is read.

## What's only tested
- That the search finds the best rules, which is compared with trying every rule, and the examples that she's shown. That includes which names get ranges, and that a range is as wide as her answers allow. So is that it resumes after a failure.
- The relay as a whole, with its options, news and `HISTORY`. src/model.tests compares it with a plain model, over generated sessions of questions, commands, sign-outs, restarts and power failures, with and without ranges.
- That no restart puts a check off. src/restarts.tests counts a rule's cases over generated stops, crashes and power failures, with a full disk and a changing `--check-every`.
- When retries happen, and that an answer which she sends again is recorded once. src/unsaved.tests draws answers during a full disk or failing syncs, and her decisions before and after one.
- That confirmed answers, decisions, `WRITE`s and `FORGET`s survive crashes, power failures and a full disk.
- Customers who ask at once, her connections that act at once, and the limits on lines and on abandoned questions.

test/load.py runs the built program with the largest lines and a full desk, and slow/history.sh does so with 100,000 answers. With that many, chosen to be hard to search, it takes about 400 MB, and a proposal can take 20 seconds to appear. Customers are served in the meantime. The largest `WRITE` takes about 0.15 s there, since it's compared with every answer.

test/ranges.py times the search for ranges, and slow/ranges.sh does so with 100,000 answers of five facts and `--numbers age,budget`. A search then takes about five seconds. With twelve of the largest facts, four of them amounts, and answers that follow no rule, it takes about a minute and 460 MB.

Most of that memory is the search's copy of her answers. If there's no room for it under the limit, or customers need that room, proposals stop, the log says so, and the rest goes on. test/full.py runs each of her commands on a store that has filled its memory. test/forget.py and slow/forget.sh do so with `FORGET`s of many sizes, and test/scattered.py with several in a row. Run the scripts by `stet test --thorough --scripts`, since the code of the quicker build doesn't fit beside a full store in their 24 MB.

test/many_rules.py, test/crowd.py, slow/crowd.sh and test/search_crowd.py have her get in and stop a rule beside thousands of rules or 1,000 customers. test/lockout.py and slow/lockout.sh draw mixes of rules, crowds, unsaved answers and restarts at 24 MB.

The runtime stops any connection once 94% of the limit is in use. That can happen below 24 MB, or with data that was saved under a higher limit. A change that's cut off then may still be saved, so she should look at `HISTORY` before she sends an answer again.

## The code
All of it is in src/.
- **entrance** lets customers in, and **customer** and **founder** handle connections. **commands** and **news** are what she sends and gets.
- **routing** decides who answers, **sampling** picks the checks, **counts** carries its counts across a restart, and **desk** holds the waiting questions.
- **words** has facts and advice, **condition** has ranges, and **rule** says what a rule covers.
- **state** has the saved answers and rules, **promises** says what a change may do to them, and **changes** saves them. **room** shares out memory, and **retries** saves a contradiction whose first save failed.
- **search** finds rules, and **learning** runs it in the background.
