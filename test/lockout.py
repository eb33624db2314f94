#!/usr/bin/env python3
"""Uses up a small memory limit in drawn ways. Each time, she has to get in and stop a rule.

usage: lockout.py [ROUNDS [SEED]]    with the program in PROGRAM, and two free ports from PORT
"""
import asyncio
import random
import sys

sys.dont_write_bytecode = True
from relay import (
    PORT, Connection, fact, give_large_answers, large_answer, running, sign_in_and_catch_up,
    try_to_teach,
)

ROUNDS = int(sys.argv[1]) if len(sys.argv) > 1 else 2
SEED = int(sys.argv[2]) if len(sys.argv) > 2 else 1
SHARED = " ".join(fact(f"s{i}", 0) for i in range(11))

# The conditions and the advice of rule n. All the overlapping ones cover one question.
RULE_KINDS = {
    "small": lambda n: (f"to={n}", "socks"),
    "large": lambda n: (f"{SHARED} to={n}", "w" * 500),
    "overlapping": lambda n: (f"{SHARED} to=all", f"{n:w>500}"),
}


class Session:
    """Has her do one thing after another, and keeps what she has to be shown."""

    def __init__(self, rng):
        self.rng = rng
        self.rules = []

    async def write_rules(self):
        kind = self.rng.choice(list(RULE_KINDS))
        for _ in range(self.rng.choice([300, 1200])):
            conditions, advice = RULE_KINDS[kind](len(self.rules))
            reply = await self.founder.command(f"WRITE {conditions} => {advice}")
            if reply != f"OK {len(self.rules) + 1}":
                assert reply in ("ERR down", "ERR disagrees"), reply
                break
            self.rules.append(conditions)

    async def fill_store(self):
        await give_large_answers(self.founder)

    async def contradict_rules(self):
        """Such answers may use the room that a full store keeps in reserve."""
        customer = await Connection.open(PORT)
        for conditions in dict.fromkeys(self.rules):
            question, advice = large_answer()
            facts = (conditions.split() + question.split())[:12]
            reply = await try_to_teach(self.founder, customer, " ".join(facts), advice)
            if reply != "OK":
                assert reply == "ERR down", reply
                break

    async def check(self):
        """Both her open connection and a new one see everything, and can stop a rule."""
        newcomer = await sign_in_and_catch_up()
        assert len(newcomer.rules) == len(self.rules)
        for founder in (self.founder, newcomer):
            # She pastes two lines, so the first reply may be held back for the second.
            assert await founder.command("RULES\nHISTORY") == f"OK {len(self.rules)}"
            assert (await founder.reply()).startswith("OK")
            assert await founder.command(f"FORGET to=nobody => {'w' * 500}") == "OK 0"
            assert await founder.command(f"REJECT {self.rng.randint(1, len(self.rules))}") == "OK"
        newcomer.writer.close()


async def play(seed):
    session = Session(rng := random.Random(seed))
    early = [session.write_rules] * rng.randint(1, 3)
    late = rng.choices([session.write_rules, session.contradict_rules, session.fill_store], k=2)
    for steps in ([*early, session.fill_store, session.contradict_rules], late, []):
        options = f"--data={seed}", "--check-every=1"
        async with running(*options, crashes=rng.random() < 0.5, STET_MEMORY="24M"):
            session.founder = await sign_in_and_catch_up()
            for step in steps:
                print(f"seed {seed}: {step.__name__}, with {len(session.rules)} rules", flush=True)
                session.founder.questions.clear()
                await step()
                await session.check()
            await session.check()


async def main():
    for seed in range(SEED, SEED + ROUNDS):
        await play(seed)


asyncio.run(main())
