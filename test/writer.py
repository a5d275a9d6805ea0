"""A writer that fills a server and deletes from it, and knows what the server should hold."""
import contextlib

from client import Client, new_server, until_full
from shapes import rng, wordy


class Writer:
    """Its ids are d0, d1 and so on. A method that makes one commit returns whether it was saved."""

    def __init__(self, id_size=1):
        self.client, self.id_size = Client(), id_size
        self.ids, self.version, self.next_number = [], 0, 0

    def commit(self, documents):
        is_saved = self.client.try_commit(documents)
        self.version += is_saved
        return is_saved

    def put(self, documents):
        added = {f"d{n:0{self.id_size}}": it for n, it in enumerate(documents, self.next_number)}
        if not self.commit(added):
            return False
        self.ids += added
        self.next_number += len(added)
        return True

    def put_next(self, make, size):
        return self.put([make(self.next_number + i) for i in range(size)])

    def load(self, count, make=lambda number: wordy(), size=100):
        """Puts `count` documents, `size` to a commit."""
        for _ in range(count // size):
            assert self.put_next(make, size), "there was no room for the documents"

    def fill(self, make=lambda number: wordy(), size=100, after_commit=lambda: None):
        """Puts as many documents as fit, `size` to a commit. Returns how many that was."""
        return size * until_full(lambda: self.put_next(make, size), after_commit)

    def takes_small_put(self):
        return self.put([{"body": "fox"}])

    def shuffle(self):
        rng.shuffle(self.ids)

    def delete(self, count):
        """Deletes the last of `ids`."""
        if not self.commit(dict.fromkeys(self.ids[-count:])):
            return False
        del self.ids[-count:]
        return True

    def check(self, client=None):
        """OPEN has to count just the commits that were confirmed."""
        client = client or Client()
        assert client.ask("OPEN") == {"version": self.version, "documents": len(self.ids)}
        client.ask("CLOSE")


@contextlib.contextmanager
def writing_to_new_server(memory, id_size=1):
    """Gives a Writer, and checks at the end that the server holds what it should."""
    with new_server(STET_MEMORY=memory):
        writer = Writer(id_size)
        yield writer
        writer.check()
