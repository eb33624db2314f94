#!/usr/bin/env python3
"""Has the founder write more rules than a small memory limit could hold twice, and then stop one.

usage: many_rules.py     with the program in PROGRAM, and two free ports from PORT
"""
import asyncio
import sys

sys.dont_write_bytecode = True
from relay import Founder, Teacher, fact, running, sign_in_and_catch_up


async def reject_after_restart(data, rules):
    async with running(data, STET_MEMORY="24M"):
        founder = await sign_in_and_catch_up()
        assert len(founder.rules) == rules
        assert await founder.command("REJECT 1") == "OK"


async def rules_and_a_full_store():
    async with running("--data=full", STET_MEMORY="24M"):
        founder = await Founder.sign_in()
        assert await founder.command("WRITE to=dad => socks") == "OK 1"
        for n in range(1000):
            write = f"WRITE age:20..29 budget:10..50 to=p{n} => a nice gift"
            assert await founder.command(write) == f"OK {n + 2}"
        teacher = await Teacher.open(founder)
        await teacher.fill_store()
        teacher.close()
        assert await founder.command("RULES") == "OK 1001"

        founder.writer.close()
        founder = await sign_in_and_catch_up()
        assert len(founder.rules) == 1001
        assert await founder.command("RULES") == "OK 1001"
        assert await founder.command("REJECT 2") == "OK"
    await reject_after_restart("--data=full", 1001)


def largest_write(number):
    return f"WRITE {' '.join(fact(f'n{i}', number) for i in range(12))} => {number:w>500}"


async def nothing_but_rules():
    async with running("--data=rules", STET_MEMORY="24M"):
        founder, written = await Founder.sign_in(), 0
        while (reply := await founder.command(largest_write(written))) == f"OK {written + 1}":
            written += 1
        print(f"{written} of the largest rules fit", flush=True)
        assert reply == "ERR down" and written > 2397, (reply, written)
        assert await founder.command("RULES") == f"OK {written}"
    await reject_after_restart("--data=rules", written)


async def main():
    await rules_and_a_full_store()
    await nothing_but_rules()


asyncio.run(main())
