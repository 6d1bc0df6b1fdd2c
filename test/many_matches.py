#!/usr/bin/env python3
"""Opens a case in a district where all of 10,000 cases match, and the five listed have 500 answers each."""
import sys
import tempfile
import time
from concurrent.futures import ThreadPoolExecutor

sys.dont_write_bytecode = True
from large_district import CASES, Supervisor, add_an_event_each_quarter, start

NAME = "ক" * 100


def open_cases(cookie, count):
    sue = Supervisor(cookie)
    for _ in range(count):
        sue.open_case(NAME)


def answer_everything(cookie, case_id, calendar):
    sue = Supervisor(cookie)
    for landmark in calendar:
        sue.answer(case_id, landmark, "after")


def read_matches(sue, what, case_id):
    began = time.monotonic()
    matches = sue.timed(what, "cases/get", id=case_id)["matches"]
    assert time.monotonic() - began < 3, f"{what} was slow to open"
    return [row["number"] for row in matches["listed"]], matches["count"]


with tempfile.TemporaryDirectory() as folder:
    server = start(folder)
    try:
        sue = Supervisor()
        add_an_event_each_quarter(sue)
        calendar = sue.call("calendar/list")
        first, alone = sue.open_case(NAME), sue.open_case("Mina Das")
        with ThreadPoolExecutor(8) as pool:
            list(pool.map(lambda _: open_cases(sue.cookie, CASES // 8), range(8)))
            sue = Supervisor(sue.cookie)
            newest = [sue.open_case(NAME) for _ in range(5)]
            list(pool.map(lambda case_id: answer_everything(sue.cookie, case_id, calendar), newest))

        sue = Supervisor(sue.cookie)
        assert read_matches(sue, "a case with no match", alone) == ([], 0)
        listed = [CASES + n for n in (7, 6, 5, 4, 3)]
        assert read_matches(sue, "a case that matches the rest", first) == (listed, CASES + 5)
    finally:
        server.kill()
        server.wait()
