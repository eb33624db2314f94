#!/usr/bin/env python3
"""Has 1,000 customers ask at once while memory is short, and the founder then stop a rule.

usage: crowd.py [MEMORY]     with the program in PROGRAM, and two free ports from PORT
"""
import asyncio
import sys

sys.dont_write_bytecode = True
from relay import Crowd, Founder, Teacher, running, sign_in_and_catch_up

MEMORY = sys.argv[1] if len(sys.argv) > 1 else "24M"


async def face_crowd(founder, at_least):
    crowd = await Crowd.gather(founder, 1000, lambda n: f"ASK age=7 budget={n} to=aunt")
    waiting = crowd.waiting()
    print(f"{len(waiting)} of 1,000 customers wait", flush=True)
    assert len(waiting) >= at_least
    assert await founder.command("RULES") == "OK 1"

    newcomer = await sign_in_and_catch_up()
    assert "to=dad => socks" in newcomer.rules
    shown = [facts[1] for _, facts in newcomer.questions if "to=aunt" in facts]
    assert sorted(shown) == sorted(f"budget={n}" for n in waiting)
    assert await newcomer.command("REJECT 1") == "OK"
    assert crowd.waiting() == waiting
    return newcomer, crowd


async def main():
    for answers, at_least in [(8000, 100), (None, 10)]:
        async with running(f"--data=after-{answers}", STET_MEMORY=MEMORY):
            founder = await Founder.sign_in()
            assert await founder.command("WRITE to=dad => socks") == "OK 1"
            teacher = await Teacher.open(founder)
            saved = await teacher.fill_store(most=answers)
            assert answers in (saved, None), saved
            teacher.close()
            founder, _crowd = await face_crowd(founder, at_least)

            # Those who got in can't have taken the room for their own answers.
            if answers:
                await founder.answer(len(founder.questions), lambda _: "w" * 500)


asyncio.run(main())
