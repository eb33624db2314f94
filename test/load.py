#!/usr/bin/env python3
"""Runs the built relay on real sockets, with the largest questions, a full desk and a long history.

usage: load.py [ANSWERS [RULES]]     with the program in PROGRAM, and two free ports from PORT
"""
import asyncio
import os
import random
import resource
import sys
import time
import zlib

ANSWERS = int(sys.argv[1]) if len(sys.argv) > 1 else 3000
RULES = int(sys.argv[2]) if len(sys.argv) > 2 else 30
PORT = int(os.environ["PORT"])
TOKEN = "a-token-for-the-load-test"
rng = random.Random(1)


class Connection:
    @classmethod
    async def open(cls, port, source="127.0.0.1"):
        self = cls()
        self.reader, self.writer = await asyncio.open_connection(
            "127.0.0.1", port, local_addr=(source, 0)
        )
        return self

    def send(self, line):
        self.writer.write(f"{line}\n".encode())

    async def line(self):
        line = await asyncio.wait_for(self.reader.readline(), 120)
        assert line, "the relay closed the connection"
        return line.decode().rstrip("\n")

    async def request(self, line):
        self.send(line)
        return await self.line()


class Founder(Connection):
    """Keeps the news that arrives between replies."""

    @classmethod
    async def sign_in(cls):
        self = await cls.open(PORT + 1)
        self.questions, self.rules = [], {}
        assert await self.request(f"LOGIN {TOKEN}") == "OK"
        return self

    async def line(self):
        line = await super().line()
        words = line.split(" ")
        if words[0] == "QUESTION":
            self.questions.append((words[1], words[3:]))
        elif words[0] == "RULE":
            self.rules[" ".join(words[3:])] = (words[1], words[2])
        return line

    async def command(self, line):
        reply = await self.request(line)
        while not reply.startswith(("OK", "ERR")):
            reply = await self.line()
        return reply

    async def answer(self, count, choose):
        for _ in range(count):
            while not self.questions:
                await self.line()
            code, facts = self.questions.pop()
            assert await self.command(f"ANSWER {code} {choose(facts)}") == "OK"

    async def teach(self, customers, questions, choose):
        for customer, facts in zip(customers, questions):
            customer.send("ASK " + " ".join(facts))
        await self.answer(len(questions), choose)
        for customer, facts in zip(customers, questions):
            assert await customer.line() == f"ADVICE {choose(facts)}"


async def start():
    relay = await asyncio.create_subprocess_exec(
        os.environ["PROGRAM"],
        f"--listen=127.0.0.1:{PORT}",
        f"--founder=127.0.0.1:{PORT + 1}",
        env={**os.environ, "FOUNDER_TOKEN": TOKEN},
        stdout=asyncio.subprocess.PIPE,
    )
    for _ in range(2):
        assert await relay.stdout.readline(), "the relay didn't start"
    return relay


def fact(name, value):
    return f"{name}={value}".rjust(64, "x")


def noise(count):
    """Few values for each name give the search the most sets to try."""
    return [fact(f"n{i}", rng.randrange(3)) for i in range(count)]


def whim(facts):
    """Advice of the largest size, which follows no short rule."""
    return str(zlib.crc32(" ".join(sorted(facts)).encode()) % 7).rjust(500, "w")


async def timed(what, work):
    began = time.monotonic()
    result = await work
    print(f"{time.monotonic() - began:8.3f} s  {what}", flush=True)
    return result


async def fill_desk(founder, customers):
    for customer in customers:
        customer.send("ASK " + " ".join(noise(12)))
    while len(founder.questions) < len(customers):
        await founder.line()
    extra = await Connection.open(PORT, "127.0.0.99")
    assert await extra.request("ASK to=dad") == "ERR busy"
    await founder.answer(len(customers), whim)
    for customer in customers:
        assert (await customer.line()).startswith("ADVICE w")


async def build_history(founder, customers):
    for _ in range(ANSWERS // 50):
        await founder.teach(customers, [noise(12) for _ in range(50)], whim)


async def approve_rules(founder, customers):
    for kind in range(RULES):
        questions = [[fact("kind", kind)] + noise(11) for _ in range(5)]
        await founder.teach(customers, questions, lambda _: f"gift {kind}")
        rule = f"{fact('kind', kind)} => gift {kind}"
        while rule not in founder.rules:
            # A coincidence may have been proposed, and mustn't be left to take up the room.
            for other, (number, status) in list(founder.rules.items()):
                if status == "proposed" and other != rule:
                    assert await founder.command(f"REJECT {number}") in ("OK", "ERR missing")
            if rule not in founder.rules:
                await founder.line()
        assert await founder.command(f"APPROVE {founder.rules[rule][0]}") == "OK"


async def ask_rules(customer):
    for _ in range(200):
        kind = rng.randrange(RULES)
        question = " ".join([fact("kind", kind)] + noise(11))
        assert await customer.request(f"ASK {question}") == f"ADVICE gift {kind}"


async def main():
    relay = await start()
    try:
        founder = await Founder.sign_in()
        customers = [await Connection.open(PORT, f"127.0.0.{1 + i % 10}") for i in range(1000)]
        await timed("1,000 questions wait, and are answered", fill_desk(founder, customers))
        await timed(f"{ANSWERS} more answers", build_history(founder, customers))
        await timed(f"{RULES} rules are taught and approved", approve_rules(founder, customers))

        # A customer that has closed its sending side still gets its answer.
        customers[0].send("ASK to=dad")
        customers[0].writer.write_eof()
        await founder.answer(1, lambda _: "socks")
        assert await customers[0].line() == "ADVICE socks"

        relay.kill()
        await relay.wait()
        relay = await timed("a restart after a kill", start())
        customers = [await Connection.open(PORT) for _ in range(50)]
        await timed("10,000 answers by rules", asyncio.gather(*map(ask_rules, customers)))

        founder = await timed("signing in", Founder.sign_in())
        total = 1000 + ANSWERS // 50 * 50 + 5 * RULES + 1
        assert await timed("HISTORY", founder.command("HISTORY")) == f"OK {total}"
        assert (await timed("RULES", founder.command("RULES"))).startswith("OK")
        forget = f"FORGET {fact('n0', 0)} => {'0'.rjust(500, 'w')}"
        assert (await timed("FORGET", founder.command(forget))).startswith("OK")

        relay.terminate()
        assert await timed("a shutdown", relay.wait()) == 0
    finally:
        if relay.returncode is None:
            relay.kill()
            await relay.wait()


_, most_files = resource.getrlimit(resource.RLIMIT_NOFILE)
resource.setrlimit(resource.RLIMIT_NOFILE, (min(most_files, 16384), most_files))
asyncio.run(main())
