#!/usr/bin/env python3
"""Runs the built relay on real sockets, with the largest questions, a full desk and a long history.

usage: load.py [ANSWERS [RULES]]     with the program in PROGRAM, and two free ports from PORT
"""
import asyncio
import random
import sys
import time

sys.dont_write_bytecode = True
from relay import PORT, Connection, Founder, fact, running, whim

ANSWERS = int(sys.argv[1]) if len(sys.argv) > 1 else 3000
RULES = int(sys.argv[2]) if len(sys.argv) > 2 else 30
WRITTEN = 200
rng = random.Random(1)


def noise(count):
    """Few values for each name give the search the most sets to try."""
    return [fact(f"n{i}", rng.randrange(3)) for i in range(count)]


def largest_advice(facts):
    return f"{whim(facts, 7):w>500}"


def report(what, began):
    print(f"{time.monotonic() - began:8.3f} s  {what}", flush=True)


async def timed(what, work):
    began = time.monotonic()
    result = await work
    report(what, began)
    return result


async def fill_desk(founder, customers):
    for customer in customers:
        customer.send("ASK " + " ".join(noise(12)))
    while len(founder.questions) < len(customers):
        await founder.line()
    extra = await Connection.open(PORT, "127.0.0.99")
    assert await extra.request("ASK to=dad") == "ERR busy"
    await founder.answer(len(customers), largest_advice)
    for customer in customers:
        assert (await customer.line()).startswith("ADVICE w")


async def approve_rules(founder, customers):
    for kind in range(RULES):
        questions = [[fact("kind", kind)] + noise(11) for _ in range(5)]
        await founder.teach(customers, questions, lambda _: f"gift {kind}")
        rule = f"{fact('kind', kind)} => gift {kind}"
        while rule not in founder.rules:
            # A coincidence may have been proposed, and mustn't be left to take up the room.
            for other, (number, status) in list(founder.rules.items()):
                if status == "proposed" and other != rule:
                    assert await founder.command(f"REJECT {number}") in ("OK", "ERR missing")
            if rule not in founder.rules:
                await founder.line()
        assert await founder.command(f"APPROVE {founder.rules[rule][0]}") == "OK"


def largest_rule(number):
    ranges = [f"{i:x>62}:{100_000_000 + number}..999999999" for i in range(12)]
    return f"{' '.join(ranges)} => {'r' * 500}"


async def write_rules(founder):
    """Returns the replies. Each rule is compared with her whole history."""
    return [await founder.command(f"WRITE {largest_rule(i)}") for i in range(WRITTEN)]


async def ask_rules(customer):
    for _ in range(200):
        kind = rng.randrange(RULES)
        question = " ".join([fact("kind", kind)] + noise(11))
        assert await customer.request(f"ASK {question}") == f"ADVICE gift {kind}"


async def main():
    async with running(crashes=True):
        founder = await Founder.sign_in()
        customers = [await Connection.open(PORT, f"127.0.0.{1 + i % 10}") for i in range(1000)]
        await timed("1,000 questions wait, and are answered", fill_desk(founder, customers))
        history = founder.build_history(customers[:50], ANSWERS, lambda: noise(12), largest_advice)
        await timed(f"{ANSWERS} more answers", history)
        await timed(f"{RULES} rules are taught and approved", approve_rules(founder, customers))

        written = await timed(f"{WRITTEN} rules are written", write_rules(founder))
        assert len(set(written)) == WRITTEN and all(reply.startswith("OK ") for reply in written)

        # A customer that has closed its sending side still gets its answer.
        customers[0].send("ASK to=dad")
        customers[0].writer.write_eof()
        await founder.answer(1, lambda _: "socks")
        assert await customers[0].line() == "ADVICE socks"

    began = time.monotonic()
    async with running():
        report("a restart after a kill", began)
        customers = [await Connection.open(PORT) for _ in range(50)]
        await timed("10,000 answers by rules", asyncio.gather(*map(ask_rules, customers)))

        founder = await timed("signing in", Founder.sign_in())
        total = 1000 + ANSWERS // 50 * 50 + 5 * RULES + 1
        assert await timed("HISTORY", founder.command("HISTORY")) == f"OK {total}"
        assert (await timed("RULES", founder.command("RULES"))).startswith("OK")
        assert await timed("the same rules are written again", write_rules(founder)) == written
        forget = f"FORGET {fact('n0', 0)} => {'0'.rjust(500, 'w')}"
        assert (await timed("FORGET", founder.command(forget))).startswith("OK")
        began = time.monotonic()
    report("a shutdown", began)


asyncio.run(main())
