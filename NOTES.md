# Notes

## Open questions
- **What happens to old answers after a change of mind?** A proposal has to agree with every recorded answer, so her old answers would block the new rule for ever. The relay never drops one by itself. She strikes them out with `FORGET`.
- **Does a sampled customer wait for her?** Yes, and gets her answer. If she leaves or doesn't answer in time, the rule answers after all.
- **What is a condition?** That the question has an exact `name=value` fact. There are no ranges and no negations, so a program should send `budget=low` and not `budget=23`.
- **When are two answers alike?** When they're the same text, apart from spacing. `Socks` contradicts `socks`.
- **Do customers sign in?** No. Only the founder does.

## Rules that must always hold
1. No rule answers my customers until I have approved it, and nobody else can approve one.
2. A rule that's proposed to me agrees with every recorded answer of mine that it covers.
3. When my rules disagree about a question, I get the question.
4. Once I contradict a rule, it answers nobody.
5. While I'm signed in, I keep getting a sample of each approved rule's cases.
6. A customer gets the answer to their own question, and never to someone else's.
7. An answer or a decision of mine that was confirmed is never lost.
