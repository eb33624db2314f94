# The Founder Behind the Curtain

A relay for a gift advice service, over TCP. It passes customers' questions to the founder and remembers her answers. When she always answers alike under one to three conditions, it proposes a rule. A rule that she approves answers at once, apart from a sample that still goes to her.

## Try it
`stet build` writes the program to tmp/main.

    FOUNDER_TOKEN=a-long-random-secret tmp/main --listen 127.0.0.1:7000 --founder 127.0.0.1:7001 --min-examples 2

Connect to both ports with a tool such as `nc`. Below, `>` is what you type. Your question codes will differ.

    customer, port 7000         founder, port 7001
                                > LOGIN a-long-random-secret
                                OK
    > ASK to=dad age=50         QUESTION 4kq2ma new age=50 to=dad
                                > ANSWER 4kq2ma wool socks
    ADVICE wool socks           OK
                                CLOSED 4kq2ma
    > ASK to=dad age=60         QUESTION r07c1e new age=60 to=dad
                                > ANSWER r07c1e wool socks
    ADVICE wool socks           OK
                                CLOSED r07c1e
                                RULE 1 proposed to=dad => wool socks
                                SUPPORT 1 2
                                EXAMPLE 1 age=60 to=dad
                                EXAMPLE 1 age=50 to=dad
                                > APPROVE 1
                                OK
                                RULE 1 approved to=dad => wool socks
    > ASK to=dad age=70
    ADVICE wool socks

| Option | Default | |
|-|-|-|
| `--data DIR` | `data` | Where answers and rules are saved |
| `--min-examples N` | 5 | How many answers a proposal needs |
| `--check-every N` | 10 | One in this many of a rule's cases goes to her |
| `--wait TIME` | `2m` | How long a customer waits for her |

Nothing is encrypted, so keep the founder's port on loopback or behind a tunnel.

## The protocol
A request is one line of words, of up to 2,048 bytes. A *fact* is `name=value`, in up to 64 bytes of `a-z 0-9 - _ .`. *Facts* are 1 to 12 of them, in any order. *Advice* is up to 500 bytes of printable UTF-8.

**A customer** sends `ASK facts`, and gets `ADVICE advice` or `ERR reason`. It isn't told who answered. A connection's questions are handled one at a time.

**The founder** sends `LOGIN token` first. Each reply ends with a line that begins `OK` or `ERR`.

| Command | What it does |
|-|-|
| `ANSWER code advice` | Saves her answer, and passes it on. `OK late` means that it was saved, but the customer was no longer waiting |
| `APPROVE n` | Puts a proposed, suspended or rejected rule into use, if no recorded answer contradicts it |
| `REJECT n` | Turns a rule down, or takes an approval back |
| `FORGET facts => advice` | Strikes out every answer with that advice to a question with those facts, and replies `OK count`. It's for a slip or a change of mind |
| `RULES` | Lists a `RULE` line for each rule, and then `OK count` |
| `HISTORY [facts]` | Lists the latest 20 answers to questions with those facts, as `PAST facts => advice`, and then `OK total` |

Between replies she gets news. On signing in, that's every rule and every waiting question.

| News | Meaning |
|-|-|
| `QUESTION code why facts` | It needs her answer. `why` is `new` (no rule), `conflict`, `check` (a sample) or `held` (she has contradicted its rule, and that isn't saved yet) |
| `CLOSED code` | It no longer does |
| `RULE n status facts => advice` | The rule is now `proposed`, `approved`, `suspended`, `rejected` or `withdrawn` |
| `SUPPORT n count`, `EXAMPLE n facts` | How many answers a proposal covers, and up to three of their questions |

src/refusal.stet explains each `ERR`.

## What's proved
The proofs take the store's word for its tables.
- **Approval.** A rule's advice is given only if that rule is approved and covers the question. Recording, forgetting, proposing and rejecting approve nothing, and approving one rule changes no other. The founder's commands run only after her token was accepted.
- **Agreement.** After every change, each proposed or approved rule agrees with every recorded answer that it covers.
- **Conflicts.** Rules decide a question exactly when some approved rule covers it, all of those agree, and no answer that's still unsaved contradicts one of them.
- **Suspension.** The change that records an answer suspends each approved rule that it contradicts, and leaves the other approved ones alone.
- **Delivery.** A customer's advice is either what the rules said to that question, or the reply filed under its code. Her answer is passed on only after the store has confirmed a change, and under no other code.

## What's only tested
- That the search finds the best rules, which is compared with trying every rule, and the examples that she's shown.
- Sampling, and that a customer who has waited is answered by the rules as they are by then.
- That each command saves what she typed, keeping track of unsaved answers, reading and writing lines, the news, and the limits.
- That confirmed answers and decisions survive crashes, power failures and a full disk.

test/load.py runs the built program with the largest lines and a full desk, and slow/history.sh does so with 100,000 answers. With that many, chosen to be hard to search, it takes about 400 MB, and a proposal can take 20 seconds to appear. Customers are served in the meantime.

## The code
All of it is in src/.
- **customer** and **founder** handle connections. **commands** and **news** are what she sends and gets.
- **routing** decides who answers, **sampling** picks the checks, and **desk** holds the waiting questions.
- **state** has the saved answers and rules, and **changes** saves them.
- **search** finds rules, and **learning** runs it in the background.
