#!/usr/bin/env python3
"""Fills the built relay's store with small answers, and has the founder strike out many at once.

usage: forget.py     with the program in PROGRAM, and two free ports from PORT
"""
import asyncio
import sys

sys.dont_write_bytecode = True
from relay import PORT, Connection, Founder, fact, get_proposal, start, try_to_teach


async def fill_store(founder, customer):
    for number in range(1_000_000):
        question = " ".join(["to=dad"] + [fact(f"n{i}", number) for i in range(11)])
        reply = await try_to_teach(founder, customer, question, "socks")
        if reply != "OK":
            assert reply == "ERR down" and number > 5000, (reply, number)
            return


async def forget_everything(founder):
    history = await founder.command("HISTORY to=dad")
    reply = await founder.command("FORGET to=dad => socks")
    assert reply in (history, "ERR down"), reply
    expected = ("OK 0", "OK 9", "withdrawn") if reply == history else (history, "OK 10", "proposed")
    assert expected == (
        await founder.command("HISTORY to=dad"),
        await founder.command("RULES"),
        founder.rules["to=dad => socks"][1],
    )


async def main():
    relay = await start("--min-examples=1", STET_MEMORY="24M")
    try:
        founder, customer = await Founder.sign_in(), await Connection.open(PORT)
        await get_proposal(founder, customer, "to=dad", "socks")
        for i in range(9):
            await get_proposal(founder, customer, f"open={i}", "tea")

        await fill_store(founder, customer)
        await forget_everything(founder)
    finally:
        relay.kill()
        await relay.wait()


asyncio.run(main())
