"""Makes documents for the scripts that try the server with little memory."""
import random

rng = random.Random(0)

SMALL = {"body": "small fox"}


def wordy():
    return {"body": " ".join(f"w{int(20_000 ** rng.random())}" for _ in range(100))}


def bulky(text):
    return {"body": text + "." * 50_000}


def page_or_stub(number):
    return {"body": "page" + "." * 700 if number % 20 else "stub"}


def words(count, vocabulary, size=1):
    return {"body": " ".join(f"{word:0{size}}" for word in rng.sample(range(vocabulary), count))}


# How to make a document from its number, how many to put at a time, and the size of their ids. In
# some, every 20th is much lighter or heavier than those that it's stored beside.
SHAPES = {
    "wordy": (lambda n: wordy(), 50, 1),
    "stubs": (page_or_stub, 500, 1),
    "repeats": (lambda n: {"body": "a b " * (150 if n % 20 else 1)}, 100, 1),
    "glossaries": (lambda n: words(1_500 if n % 20 == 0 else 10, 30_000), 20, 1),
    "dictionaries": (lambda n: words(5_000, 20_000), 1, 1),
    "long words": (lambda n: words(20, 5_000, size=120), 20, 1),
    "long ids": (lambda n: {"body": "fox"}, 100, 1_000),
    "books": (lambda n: bulky("book"), 10, 1),
}
