#!/usr/bin/env python3
"""Fills the built relay's store up to a small memory limit, and has the founder go on working.

usage: full.py     with the program in PROGRAM, and two free ports from PORT
"""
import asyncio
import itertools
import sys

sys.dont_write_bytecode = True
from relay import Founder, Teacher, fact, running

BULK_ADVICE = "w" * 500
APPROVED_RULES = 30


def largest_question(condition, number):
    facts = [condition, f"batch={number // 250}"] + [fact(f"n{i}", number) for i in range(10)]
    return " ".join(facts)


async def approve_small_rules(founder, teacher):
    for i in range(APPROVED_RULES):
        number = await teacher.get_proposal(f"to={i}", "socks")
        assert await founder.command(f"APPROVE {number}") == "OK"


async def support_bulk_rule(teacher):
    """Fills the store with answers for the proposal on bulk=yes, and returns how many it has."""
    # The search needs more memory than is left here, and rests while ten proposals are open.
    await teacher.get_proposal("bulk=yes", BULK_ADVICE)
    for i in range(9):
        await teacher.get_proposal(f"open={i}", "tea")

    answers = ((largest_question("bulk=yes", n), BULK_ADVICE) for n in itertools.count(1))
    count = 1 + await teacher.fill_store(lambda: next(answers))
    assert count > 5000, count
    return count


async def contradict_rules(founder):
    """A few could fit by luck, but the rest need the room that the store keeps in reserve."""
    teacher = await Teacher.open(founder)
    for i in range(APPROVED_RULES):
        question = largest_question(f"to={i}", 0)
        assert await teacher.teach(question, BULK_ADVICE), i
        while founder.rules[f"to={i} => socks"][1] != "suspended":
            await founder.line()


async def sign_in_again(count):
    founder = await Founder.sign_in()
    while not (line := await founder.line()).startswith("SUPPORT"):
        pass
    assert line.endswith(f" {count}"), line
    return founder


async def run_every_command(founder, count):
    """There's no room to copy her answers, so a command that does is stopped."""
    proposal = APPROVED_RULES + 2
    for command, reply in [
        ("RULES", f"OK {APPROVED_RULES + 10}"),
        ("HISTORY", f"OK {count + 9 + 2 * APPROVED_RULES}"),
        ("HISTORY bulk=yes", f"OK {count}"),
        ("HISTORY open=0", "OK 1"),
        ("FORGET bulk=yes => tea", "OK 0"),
        ("WRITE bulk=yes => tea", "ERR disagrees"),
        (f"WRITE {largest_question('to=new', 0)} => {BULK_ADVICE}", "ERR down"),
        (f"APPROVE {proposal}", "OK"),  # From here on, the search is at work too.
        (f"REJECT {proposal}", "OK"),
        ("WRITE open=0 => tea", f"OK {proposal}"),
        *[(f"FORGET batch={batch} => {BULK_ADVICE}", "OK 250") for batch in range(1, 9)],
    ]:
        assert await founder.command(command) == reply, command

    # FORGET has made room for the answer and the rule that were refused.
    [(code, _)] = founder.questions
    assert await founder.command(f"ANSWER {code} tea") == "OK"
    write = f"WRITE {largest_question('to=new', 0)} => {BULK_ADVICE}"
    assert (await founder.command(write)).startswith("OK ")


async def main():
    async with running("--min-examples=1", "--check-every=1", crashes=True, STET_MEMORY="24M"):
        founder = await Founder.sign_in()
        teacher = await Teacher.open(founder)
        await approve_small_rules(founder, teacher)
        count = await support_bulk_rule(teacher)
        await contradict_rules(founder)
        await run_every_command(await sign_in_again(count), count)


asyncio.run(main())
