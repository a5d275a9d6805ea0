"""Fills a server with documents and deletes them, for the scripts that try it with little memory."""
import contextlib
import itertools
import random
import shutil

from client import Client, server

rng = random.Random(0)


def wordy(count=100):
    return {"body": " ".join(f"w{int(20_000 ** rng.random())}" for _ in range(count))}


def words(count, vocabulary, size=1):
    return {"body": " ".join(f"{word:0{size}}" for word in rng.sample(range(vocabulary), count))}


# How to make a document from its number, how many to put at a time, and the size of their ids. In
# some, every 20th is much lighter or heavier than those that it's stored beside.
SHAPES = {
    "wordy": (lambda n: wordy(), 50, 1),
    "stubs": (lambda n: {"body": "page" + "." * 700 if n % 20 else "stub"}, 500, 1),
    "repeats": (lambda n: {"body": "a b " * (150 if n % 20 else 1)}, 100, 1),
    "glossaries": (lambda n: words(1_500 if n % 20 == 0 else 10, 30_000), 20, 1),
    "dictionaries": (lambda n: words(5_000, 20_000), 1, 1),
    "long words": (lambda n: words(20, 5_000, size=120), 20, 1),
    "long ids": (lambda n: {"body": "fox"}, 100, 1_000),
    "books": (lambda n: {"body": "book" + "." * 50_000}, 10, 1),
}


class Library:
    """A writer that knows what the server should hold."""

    def __init__(self, id_size):
        self.writer, self.id_size = Client(), id_size
        self.ids, self.version, self.next_number = [], 0, 0

    def commit(self, documents):
        is_saved = self.writer.try_commit(documents)
        self.version += is_saved
        return is_saved

    def put(self, documents):
        added = {f"d{n:0{self.id_size}}": it for n, it in enumerate(documents, self.next_number)}
        if not self.commit(added):
            return False
        self.ids += added
        self.next_number += len(added)
        return True

    def fill(self, make=lambda number: wordy(), count=None, size=100):
        """Puts `count` documents, or else as many as fit."""
        for _ in range(count // size) if count else itertools.count():
            if not self.put([make(self.next_number + i) for i in range(size)]):
                assert not count, "there was no room for the documents"
                return

    def takes_small_put(self):
        return self.put([{"body": "fox"}])

    def shuffle(self):
        rng.shuffle(self.ids)

    def delete(self, count):
        """Deletes the last of `ids`."""
        if not self.commit(dict.fromkeys(self.ids[-count:])):
            return False
        del self.ids[-count:]
        return True

    def check(self, client=None):
        """OPEN has to count just the commits that were confirmed."""
        client = client or Client()
        assert client.ask("OPEN") == {"version": self.version, "documents": len(self.ids)}
        client.ask("CLOSE")


class Reader(Client):
    def __init__(self, query="w5000"):
        super().__init__()
        self.ask("OPEN")
        self.ask(f"SEARCH {query}")
        self.page = self.ask("PAGE 0 10")
        assert self.page["hits"]

    def check(self):
        assert self.ask("PAGE 0 10") == self.page


def keep():
    client = Client()
    client.ask("OPEN")
    token = client.ask("KEEP 600")["token"]
    client.ask("CLOSE")
    return token


@contextlib.contextmanager
def library(memory, id_size=1):
    with server(STET_MEMORY=memory):
        made = Library(id_size)
        yield made
        made.check()
    shutil.rmtree("data")
