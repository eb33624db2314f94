#!/usr/bin/env python3
"""Fills the built relay's store with small answers, and has the founder strike out many at once.

usage: forget.py [FACT_SIZE [MEMORY]]    with the program in PROGRAM, and two free ports from PORT
"""
import asyncio
import itertools
import random
import sys

sys.dont_write_bytecode = True
from relay import Founder, Teacher, fact, running

FACT_SIZE = int(sys.argv[1]) if len(sys.argv) > 1 else 64
MEMORY = sys.argv[2] if len(sys.argv) > 2 else "24M"
RUN_SIZE = 2500
ODDS = [2, 4, 6, 8, 9, 12, 20, 40, 80]

rng = random.Random(1)
numbers = itertools.count()


def grouped_answer():
    """Its facts put it in one run of neighbors, and in scattered groups of many sizes."""
    number = next(numbers)
    groups = [(f"g{odds}", rng.randrange(odds)) for odds in ODDS]
    values = [("n", number), ("run", number // RUN_SIZE), *groups]
    return " ".join(["to=dad", *(fact(name, value, FACT_SIZE) for name, value in values)]), "socks"


async def count(founder, facts):
    return int((await founder.command(f"HISTORY {facts}")).removeprefix("OK "))


async def forget(founder, condition):
    """It's all or nothing, and she stays signed in. Returns whether they were struck out."""
    total, fitting = await count(founder, "to=dad"), await count(founder, condition)
    status = founder.rules["to=dad => socks"][1]
    reply = await founder.command(f"FORGET {condition} => socks")
    print(f"FORGET of {fitting} in {total}: {reply}", flush=True)

    is_done = reply == f"OK {fitting}"
    assert is_done or reply == "ERR down", reply
    assert await count(founder, "to=dad") == (total - fitting if is_done else total)
    assert (await founder.command("RULES")).startswith("OK")
    assert founder.rules["to=dad => socks"][1] == ("withdrawn" if is_done else status)
    return is_done


async def main():
    async with running("--min-examples=1", crashes=True, STET_MEMORY=MEMORY):
        founder = await Founder.sign_in()
        teacher = await Teacher.open(founder)
        await teacher.get_proposal("to=dad", "socks")
        for i in range(9):
            await teacher.get_proposal(f"open={i}", "tea")

        await teacher.fill_store(grouped_answer)
        assert await count(founder, "to=dad") > 2 * RUN_SIZE
        if await forget(founder, "to=dad"):
            await (await Teacher.open(founder)).fill_store(grouped_answer)

        # Neighbors take less room to strike out than answers that are scattered.
        assert await forget(founder, fact("run", next(numbers) // RUN_SIZE - 1, FACT_SIZE))
        outcomes = []
        for odds in ODDS:
            await (await Teacher.open(founder)).fill_store(grouped_answer)
            outcomes.append(await forget(founder, fact(f"g{odds}", 0, FACT_SIZE)))
        assert any(outcomes)


asyncio.run(main())
