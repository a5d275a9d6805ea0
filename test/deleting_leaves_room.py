#!/usr/bin/env python3
"""Deletes from servers that have room to spare, which still have to take a PUT afterwards."""
import time

from client import Client, Reader, keep_latest_view
from writer import writing_to_new_server


def with_no_view():
    with writing_to_new_server("256M") as writer:
        writer.load(50_000)
        writer.shuffle()
        writer.delete(2_000)
        assert writer.takes_small_put()

        writer.shuffle()
        for _ in range(20):
            assert writer.delete(100)
        assert writer.takes_small_put()


def once_view_has_ended(is_kept):
    with writing_to_new_server("128M") as writer:
        writer.load(23_000)
        holder = Client() if is_kept else Reader()
        end = f"RELEASE {keep_latest_view()}" if is_kept else "CLOSE"
        writer.shuffle()
        assert writer.delete(50)
        while len(writer.ids) > 18_000 and writer.delete(50):
            pass

        holder.ask(end)
        deadline = time.monotonic() + 10
        while not writer.takes_small_put():
            assert time.monotonic() < deadline, "writers are locked out"
            time.sleep(0.1)


with_no_view()
once_view_has_ended(is_kept=True)
once_view_has_ended(is_kept=False)
