"""Lets a script start the built relay, and play its customers and its founder."""
import asyncio
import contextlib
import itertools
import os
import resource
import zlib

PORT = int(os.environ["PORT"])
TOKEN = "a-token-for-the-scripts"

_, most_files = resource.getrlimit(resource.RLIMIT_NOFILE)
resource.setrlimit(resource.RLIMIT_NOFILE, (min(most_files, 16384), most_files))


def fact(name, value, size=64):
    return f"{name}={value}".rjust(size, "x")


serials = itertools.count()


def large_answer():
    """Returns a question of 11 of the largest facts, and the largest advice. No two are alike."""
    serial = next(serials)
    return " ".join(fact(f"n{i}", serial) for i in range(11)), str(serial).rjust(500, "w")


def whim(facts, choices):
    """Returns a number below `choices` that depends on all the facts, and follows no short rule."""
    return zlib.crc32(" ".join(sorted(facts)).encode()) % choices


class Connection:
    @classmethod
    async def open(cls, port, source="127.0.0.1"):
        self = cls()
        self.reader, self.writer = await asyncio.open_connection(
            "127.0.0.1", port, local_addr=(source, 0)
        )
        return self

    def send(self, line):
        self.writer.write(f"{line}\n".encode())

    async def line(self):
        async with asyncio.timeout(120):
            line = await self.reader.readline()
        assert line, "the relay closed the connection"
        return line.decode().rstrip("\n")

    async def request(self, line):
        self.send(line)
        return await self.line()


class Founder(Connection):
    """Keeps the news that arrives between replies."""

    @classmethod
    async def sign_in(cls):
        self = await cls.open(PORT + 1)
        self.questions, self.rules = [], {}
        assert await self.request(f"LOGIN {TOKEN}") == "OK"
        return self

    async def line(self):
        line = await super().line()
        words = line.split(" ")
        if words[0] == "QUESTION":
            self.questions.append((words[1], words[3:]))
        elif words[0] == "RULE":
            self.rules[" ".join(words[3:])] = (words[1], words[2])
        return line

    async def command(self, line):
        self.send(line)
        return await self.reply()

    async def reply(self):
        while not (line := await self.line()).startswith(("OK", "ERR")):
            pass
        return line

    async def answer(self, count, choose):
        for _ in range(count):
            while not self.questions:
                await self.line()
            code, facts = self.questions.pop()
            assert await self.command(f"ANSWER {code} {choose(facts)}") == "OK"

    async def teach(self, customers, questions, choose):
        """The customers ask at once."""
        for customer, facts in zip(customers, questions):
            customer.send("ASK " + " ".join(facts))
        await self.answer(len(questions), choose)
        for customer, facts in zip(customers, questions):
            assert await customer.line() == f"ADVICE {choose(facts)}"

    async def build_history(self, customers, count, next_question, choose):
        for _ in range(count // len(customers)):
            await self.teach(customers, [next_question() for _ in customers], choose)


class Teacher:
    """A customer whose questions she answers one at a time, on a store that may fill up."""

    @classmethod
    async def open(cls, founder):
        self = cls()
        self.founder, self.customer = founder, await Connection.open(PORT)
        return self

    async def teach(self, question, advice):
        """Returns whether the answer was saved. If it wasn't, the customer is still waiting."""
        self.customer.send(f"ASK {question}")
        while not self.founder.questions:
            await self.founder.line()
        code, _ = self.founder.questions.pop()
        return await self.answer(code, advice)

    async def answer(self, code, advice):
        reply = await self.founder.command(f"ANSWER {code} {advice}")
        assert reply in ("OK", "ERR down"), reply
        if reply == "OK":
            assert await self.customer.line() == f"ADVICE {advice}"
        return reply == "OK"

    async def get_proposal(self, condition, advice):
        """Returns its number."""
        assert await self.teach(condition, advice)
        while f"{condition} => {advice}" not in self.founder.rules:
            await self.founder.line()
        return self.founder.rules[f"{condition} => {advice}"][0]

    async def fill_store(self, next_answer=large_answer, most=None):
        """Returns how many answers were saved before one wasn't, or `most`."""
        saved = 0
        while saved != most and await self.teach(*next_answer()):
            saved += 1
        return saved

    def close(self):
        self.customer.writer.close()


class Crowd:
    """Customers who come at once, 100 from each address. Each has to wait, or get ERR busy."""

    @classmethod
    async def gather(cls, founder, count, request):
        """Returns once each has been refused, or been shown to her."""
        self, shown_before = cls(), len(founder.questions)
        self.customers = await asyncio.gather(*(self.arrive(n, request(n)) for n in range(count)))
        self.replies = [asyncio.create_task(each.reader.readline()) for each in self.customers]
        async with asyncio.timeout(60):
            while len(founder.questions) - shown_before < len(self.waiting()):
                await asyncio.sleep(0.1)
                assert await founder.command("HISTORY no=such") == "OK 0"
        return self

    async def arrive(self, number, request):
        customer = await Connection.open(PORT, f"127.0.0.{2 + number // 100}")
        customer.send(request)
        return customer

    def waiting(self):
        """Returns their numbers."""
        for reply in self.replies:
            assert not reply.done() or reply.result() == b"ERR busy\n", reply
        return [n for n, reply in enumerate(self.replies) if not reply.done()]


@contextlib.asynccontextmanager
async def running(*options, crashes=False, **settings):
    """Starts the relay. At the end it has to stop in good order, or is killed if it `crashes`."""
    relay = await asyncio.create_subprocess_exec(
        os.environ["PROGRAM"],
        f"--listen=127.0.0.1:{PORT}",
        f"--founder=127.0.0.1:{PORT + 1}",
        *options,
        env={**os.environ, "FOUNDER_TOKEN": TOKEN, **settings},
        stdout=asyncio.subprocess.PIPE,
    )
    try:
        for _ in range(2):
            assert await relay.stdout.readline(), "the relay didn't start"
        yield relay
        if not crashes:
            relay.terminate()
            assert await relay.wait() == 0
    finally:
        if relay.returncode is None:
            relay.kill()
            await relay.wait()


async def sign_in_and_catch_up():
    """The news comes before the reply to her first command."""
    founder = await Founder.sign_in()
    assert await founder.command("HISTORY no=such") == "OK 0"
    return founder
