#!/usr/bin/env python3
"""Deletes a few documents at a time while a view holds them, until that's refused."""
import time

from client import Client, Reader, keep_latest_view
from writer import writing_to_new_server


def one_at_a_time():
    with writing_to_new_server("96M") as writer:
        writer.load(20_000)
        reader, refusals = Reader(), 0
        writer.shuffle()
        while writer.ids and refusals < 100:
            if not writer.delete(1):
                refusals += 1
                reader.check()

        reader.ask("CLOSE")
        assert writer.delete(1)


def room_is_left(is_kept):
    with writing_to_new_server("128M") as writer:
        writer.load(23_000)
        holder = Client() if is_kept else Reader()
        end = f"RELEASE {keep_latest_view()}" if is_kept else "CLOSE"
        writer.shuffle()
        assert writer.delete(50)
        while len(writer.ids) > 18_000 and writer.delete(50):
            pass

        holder.ask(end)
        deadline = time.monotonic() + 10
        while not writer.takes_small_put():
            assert time.monotonic() < deadline, "writers are locked out"
            time.sleep(0.1)


one_at_a_time()
room_is_left(is_kept=True)
room_is_left(is_kept=False)
