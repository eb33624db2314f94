#!/usr/bin/env python3
"""Times the built relay's search for ranges in a long history, while customers go on asking.

usage: ranges.py [ANSWERS]     with the program in PROGRAM, and two free ports from PORT
"""
import asyncio
import random
import sys
import time

sys.dont_write_bytecode = True
from relay import PORT, Connection, Founder, running, whim

ANSWERS = int(sys.argv[1]) if len(sys.argv) > 1 else 10_000
rng = random.Random(1)


def question():
    """Five facts. The budgets nearly all differ, and the others give many sets to try."""
    others = [f"{name}={rng.choice('abc')}" for name in ("day", "likes", "to")]
    return [f"age={rng.randrange(90)}", f"budget={rng.randrange(10**9)}", *others]


def by_budget(facts):
    """Each of twelve bands has its gift, which depends on who it's for."""
    band = int(facts[1].removeprefix("budget=")) * 12 // 10**9
    return f"gift {band} {facts[4]}"


def by_whim(facts):
    """It follows no rule, so the search can rule out very little."""
    return f"gift {whim(facts, 2)}"


async def save_history(data, choose):
    async with running(data, f"--min-examples={ANSWERS + 1}", crashes=True):
        founder = await Founder.sign_in()
        customers = [await Connection.open(PORT) for _ in range(50)]
        await founder.build_history(customers, ANSWERS, question, choose)


async def time_search(data, choose):
    began, longest_wait = time.monotonic(), 0
    async with running(data, "--numbers=age,budget", crashes=True):
        founder, customer = await Founder.sign_in(), await Connection.open(PORT)
        while sum(".." in rule for rule in founder.rules) < 10:
            asked = time.monotonic()
            await founder.teach([customer], [question()], choose)
            longest_wait = max(longest_wait, time.monotonic() - asked)
            assert time.monotonic() - began < 60, "there aren't ten proposals with ranges"

        print(f"{choose.__name__}: ten proposals in {time.monotonic() - began:.1f} s")
        print(f"  the longest wait for her answer was {longest_wait:.2f} s", flush=True)
        assert longest_wait < 5

        count = await founder.command("HISTORY age:0..999999999 budget:0..999999999")
        assert count == await founder.command("HISTORY")
        rule = next(rule for rule, (_, status) in founder.rules.items() if status == "proposed")
        count = await founder.command(f"HISTORY {rule.partition(' => ')[0]}")
        assert await founder.command(f"FORGET {rule}") == count != "OK 0"


async def main():
    for choose in (by_budget, by_whim):
        data = f"--data={choose.__name__}"
        await save_history(data, choose)
        await time_search(data, choose)


asyncio.run(main())
