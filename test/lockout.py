#!/usr/bin/env python3
"""Uses up a small memory limit in drawn ways. Each time, she has to get in and stop a rule.

usage: lockout.py [SEED]    with the program in PROGRAM, and two free ports from PORT
"""
import asyncio
import itertools
import random
import socket
import struct
import sys

sys.dont_write_bytecode = True
from relay import (
    PORT, Connection, Crowd, Teacher, fact, large_answer, running, sign_in_and_catch_up,
)

SEED = int(sys.argv[1]) if len(sys.argv) > 1 else 1
SHARED = " ".join(fact(f"s{i}", 0) for i in range(11))
rng = random.Random(SEED)

# The conditions and the advice of rule n. All the overlapping ones cover one question.
RULE_KINDS = {
    "small": lambda n: (f"to={n}", "socks"),
    "large": lambda n: (f"{SHARED} to={n}", "w" * 500),
    "overlapping": lambda n: (f"{SHARED} to=all", f"{n:w>500}"),
}

# What each customer in a crowd sends.
CROWD_KINDS = {
    "small": lambda n: f"ASK seat={n}",
    "large": lambda n: f"ASK {SHARED} seat={n}",
    "pipelined": lambda n: "\n".join([f"ASK {SHARED} seat={n}"] * 100),
}


class Session(Teacher):
    """Has her do one thing after another, and keeps what she has to be shown."""

    def __init__(self):
        self.rules = []

    async def begin(self):
        self.founder = await sign_in_and_catch_up()
        self.crowds, self.customer = [], await Connection.open(PORT)

    async def ask(self, question):
        """Returns its code, or none if the customer gets ERR busy."""
        self.customer = self.customer or await Connection.open(PORT, f"127.0.1.{rng.randint(1, 99)}")
        self.customer.send(f"ASK {question}")
        reply = asyncio.create_task(self.customer.reader.readline())
        news = asyncio.create_task(self.code_of(sorted(question.split())))
        await asyncio.wait([reply, news], return_when=asyncio.FIRST_COMPLETED)
        if reply.done():
            assert reply.result() == b"ERR busy\n", reply.result()
            self.hang_up()
        for task in (reply, news):
            task.cancel()
        await asyncio.wait([reply, news])
        return None if news.cancelled() else news.result()

    async def code_of(self, facts):
        self.founder.questions.clear()
        while not self.founder.questions or self.founder.questions[-1][1] != facts:
            await self.founder.line()
        return self.founder.questions[-1][0]

    def hang_up(self):
        """It's a reset, which ends the customer's wait."""
        connection = self.customer.writer.get_extra_info("socket")
        connection.setsockopt(socket.SOL_SOCKET, socket.SO_LINGER, struct.pack("ii", 1, 0))
        self.customer.writer.transport.abort()
        self.customer = None

    async def teach(self, question, advice):
        """Here the customer may get ERR busy, and hangs up if the answer isn't saved."""
        if not (code := await self.ask(question)):
            return False
        if not (is_saved := await self.answer(code, advice)):
            self.hang_up()
        return is_saved

    async def write_rules(self):
        kind = rng.choice(list(RULE_KINDS))
        for _ in range(rng.choice([300, 1200])):
            conditions, advice = RULE_KINDS[kind](len(self.rules))
            reply = await self.founder.command(f"WRITE {conditions} => {advice}")
            if reply != f"OK {len(self.rules) + 1}":
                assert reply in ("ERR down", "ERR disagrees"), reply
                break
            self.rules.append(conditions)

    async def contradict_rules(self):
        """Such answers may use the room that a full store keeps in reserve."""
        for conditions in dict.fromkeys(self.rules):
            question, advice = large_answer()
            if not await self.teach(" ".join((conditions.split() + question.split())[:12]), advice):
                break

    async def ignore_err_down(self):
        """An answer that isn't saved stays on the desk."""
        for _ in range(1000):
            await self.teach(*large_answer())

    async def abandon_questions(self):
        for _ in range(1000):
            if await self.ask(large_answer()[0]):
                self.hang_up()

    async def gather_crowd(self):
        kind = CROWD_KINDS[rng.choice(list(CROWD_KINDS))]
        self.crowds.append(await Crowd.gather(self.founder, 400, kind))

    async def check(self):
        """Both her open connection and a new one see everything, and can stop a rule."""
        newcomer = await sign_in_and_catch_up()
        assert len(newcomer.rules) == len(self.rules)
        shown = [fact for _, facts in newcomer.questions for fact in facts if "seat=" in fact]
        waiting = itertools.chain(*(crowd.waiting() for crowd in self.crowds))
        assert sorted(shown) == sorted(f"seat={n}" for n in waiting)

        for founder in (self.founder, newcomer):
            # She pastes two lines, so the first reply may be held back for the second.
            assert await founder.command("RULES\nHISTORY") == f"OK {len(self.rules)}"
            assert (await founder.reply()).startswith("OK")
            assert await founder.command(f"FORGET to=nobody => {'w' * 500}") == "OK 0"
            assert await founder.command(f"REJECT {rng.randint(1, len(self.rules))}") == "OK"
        newcomer.writer.close()


async def main():
    session = Session()
    strains = [
        session.write_rules, session.contradict_rules, session.ignore_err_down,
        session.abandon_questions, session.gather_crowd,
    ]
    filling = [session.write_rules, *rng.sample(strains, 1), session.fill_store]
    for steps in (filling + rng.sample(strains, 5), [session.fill_store, *rng.sample(strains, 2)]):
        options = "--check-every=1", "--wait=1h"
        async with running(*options, crashes=rng.random() < 0.5, STET_MEMORY="24M"):
            await session.begin()
            for step in steps:
                print(f"{step.__name__}, with {len(session.rules)} rules", flush=True)
                await step()
                await session.check()


asyncio.run(main())
