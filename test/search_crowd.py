#!/usr/bin/env python3
"""Has a crowd arrive all in one instant, while a search holds most of a small memory limit.

usage: search_crowd.py     with the program in PROGRAM, and two free ports from PORT
"""
import asyncio
import random
import signal
import sys

sys.dont_write_bytecode = True
from relay import (
    PORT, Connection, Crowd, Founder, large_answer, running, sign_in_and_catch_up, whim,
)

rng = random.Random(1)


def noisy_question():
    return [f"n{i}={rng.randrange(3)}" for i in range(12)]


async def save_noisy_history():
    """The answers follow no rule, so a search takes seconds, and it only just fits."""
    async with running("--min-examples=100000"):
        founder = await Founder.sign_in()
        assert await founder.command("WRITE to=dad => socks") == "OK 1"
        customers = [await Connection.open(PORT) for _ in range(20)]
        await founder.build_history(customers, 14_500, noisy_question, lambda facts: whim(facts, 7))


async def main():
    await save_noisy_history()
    for _ in range(4):
        async with running("--min-examples=2", crashes=True, STET_MEMORY="24M") as relay:
            founder = await sign_in_and_catch_up()
            await asyncio.sleep(0.1)

            # They queue up while it's paused.
            relay.send_signal(signal.SIGSTOP)
            asyncio.get_running_loop().call_later(1, relay.send_signal, signal.SIGCONT)
            request = "\n".join([f"ASK {large_answer()[0]}"] * 8)
            crowd = await Crowd.gather(founder, 1000, lambda _: request)
            assert len(crowd.waiting()) >= 100
            assert await founder.command("REJECT 1") == "OK"


asyncio.run(main())
