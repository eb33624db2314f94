#!/usr/bin/env python3
"""Has the founder strike out scattered answers on a full store, which takes memory and frees none.

usage: scattered.py     with the program in PROGRAM, and two free ports from PORT
"""
import asyncio
import itertools
import random
import sys

sys.dont_write_bytecode = True
from relay import PORT, Connection, Founder, Teacher, fact, running, sign_in_and_catch_up

rng = random.Random(1)
numbers = itertools.count()


def scattered_answer():
    number = next(numbers)
    facts = [f"group={rng.randrange(13)}", *(fact(f"n{i}", number) for i in range(9))]
    return " ".join(facts), "socks"


async def main():
    async with running("--check-every=1000", STET_MEMORY="24M"):
        founder = await Founder.sign_in()
        assert await founder.command("WRITE to=dad => tea") == "OK 1"
        await (await Teacher.open(founder)).fill_store(scattered_answer)
        for group in range(6):
            reply = await founder.command(f"FORGET group={group} => socks")
            print(reply, flush=True)
            assert reply.startswith("OK ") or reply == "ERR down", reply

            # Her rule goes on answering, and she can get in.
            await asyncio.sleep(2)
            customer = await Connection.open(PORT)
            assert await customer.request("ASK to=dad") == "ADVICE tea"
            founder = await sign_in_and_catch_up()
        assert await founder.command("REJECT 1") == "OK"


asyncio.run(main())
