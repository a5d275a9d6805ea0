"""Fills a server with documents and deletes them, for the scripts that try it with little memory."""
import contextlib
import itertools
import random
import shutil

from client import Client, server

rng = random.Random(0)


def wordy(count=100):
    return {"body": " ".join(f"w{int(20_000 ** rng.random())}" for _ in range(count))}


class Library:
    """A writer that knows what the server should hold."""

    def __init__(self):
        self.writer, self.ids, self.version, self.next_number = Client(), [], 0, 0

    def commit(self, documents):
        is_saved = self.writer.try_commit(documents)
        self.version += is_saved
        return is_saved

    def put(self, documents):
        added = {f"d{self.next_number + i}": fields for i, fields in enumerate(documents)}
        if not self.commit(added):
            return False
        self.ids += added
        self.next_number += len(added)
        return True

    def fill(self, make=lambda number: wordy(), count=None, size=100):
        """Puts `count` documents, or else as many as fit."""
        for _ in range(count // size) if count else itertools.count():
            if not self.put([make(self.next_number + i) for i in range(size)]):
                assert not count, "there was no room for the documents"
                return

    def takes_small_put(self):
        return self.put([{"body": "fox"}])

    def shuffle(self):
        rng.shuffle(self.ids)

    def delete(self, count):
        """Deletes the last of `ids`."""
        if not self.commit(dict.fromkeys(self.ids[-count:])):
            return False
        del self.ids[-count:]
        return True

    def check(self, client=None):
        """OPEN has to count just the commits that were confirmed."""
        client = client or Client()
        assert client.ask("OPEN") == {"version": self.version, "documents": len(self.ids)}
        client.ask("CLOSE")


class Reader(Client):
    def __init__(self, query="w5000"):
        super().__init__()
        self.ask("OPEN")
        self.ask(f"SEARCH {query}")
        self.page = self.ask("PAGE 0 10")
        assert self.page["hits"]

    def check(self):
        assert self.ask("PAGE 0 10") == self.page


def keep():
    client = Client()
    client.ask("OPEN")
    token = client.ask("KEEP 600")["token"]
    client.ask("CLOSE")
    return token


@contextlib.contextmanager
def library(memory):
    with server(STET_MEMORY=memory):
        made = Library()
        yield made
        made.check()
    shutil.rmtree("data")
