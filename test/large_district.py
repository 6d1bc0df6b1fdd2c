#!/usr/bin/env python3
"""Runs the built server with a large district's data, kills it, and reads the data back."""
import http.client
import json
import os
import subprocess
import tempfile
import time
from concurrent.futures import ThreadPoolExecutor

PORT = int(os.environ["PORT"])
CASES = 10_000
YEARS = range(1900, 2025)
LOGIN = {"email": "sue@example.com", "password": "a-password"}


def start(folder):
    settings = {"DATA": folder, "ADMIN_EMAIL": LOGIN["email"], "ADMIN_PASSWORD": LOGIN["password"]}
    server = subprocess.Popen(
        [os.environ["PROGRAM"]], env=os.environ | settings, stdout=subprocess.PIPE, stderr=subprocess.DEVNULL
    )
    assert server.stdout.readline().startswith(b"ready"), "the server didn't start"
    return server


class Supervisor:
    def __init__(self, cookie=""):
        self.connection = http.client.HTTPConnection("127.0.0.1", PORT, timeout=60)
        self.cookie = cookie
        if not cookie:
            self.call("account/sign_in", **LOGIN)

    def post(self, export, arguments):
        headers = {"content-type": "application/json", "cookie": self.cookie}
        self.connection.request("POST", f"/_calls/{export}", json.dumps(arguments), headers)
        reply = self.connection.getresponse()
        return reply, reply.read()

    def call(self, export, **arguments):
        reply, body = self.post(export, arguments)
        assert reply.status == 200, f"{export} got {reply.status}: {body}"
        self.cookie = self.cookie or reply.headers["set-cookie"].split(";")[0]
        return json.loads(body)

    def timed(self, what, export, **arguments):
        began = time.monotonic()
        result = self.call(export, **arguments)
        print(f"{what}: {(time.monotonic() - began) * 1000:.0f} ms")
        return result

    def open_case(self, name):
        details = {"name": name, "birthplace": "", "informant": ""}
        return self.call("cases/open", details=details | {"earliest_year": YEARS[0], "latest_year": YEARS[-1]})

    def answer(self, case_id, landmark, reply, **more):
        asked = {"landmark_id": landmark["id"], "name": landmark["name"]}
        self.call("interview/record", id=case_id, asked=asked, response={"reply": reply} | more)


def add_an_event_each_quarter(sue):
    for year in YEARS:
        for month in (0, 3, 6, 9):
            dates = {"event": {"start": {"of_year": month, "year": year}}}
            sue.call("calendar/add", details={"name": f"fair {month} of {year}", "cue": "", "dates": dates})


def open_many_cases(cookie, numbers, landmarks):
    sue = Supervisor(cookie)
    for number in numbers:
        case_id = sue.open_case(f"Person {number}")
        for landmark in landmarks:
            sue.answer(case_id, landmark, "after")


def approve_the_longest_interview(sue, calendar, born):
    """Answers truthfully about every event in the calendar."""
    case_id = sue.open_case("Mina Das")
    for landmark in calendar:
        sue.answer(case_id, landmark, "before" if born < landmark["timing"]["event"]["first"] else "after")
    for step in ("review/submit", "review/approve"):
        basis = sue.timed("reading the longest interview", "cases/get", id=case_id)["basis"]
        sue.timed(step, step, seen=basis)
    return case_id


def approve_the_largest_family(sue, born):
    """Gives a case as many family events as the calendar has events, each with the longest source and a gap."""
    case_id = sue.open_case("Rina Roy")
    for number in range(500):
        month = born - 1 - number
        dates = {"start": {"of_year": month % 12, "year": month // 12}}
        details = {"name": f"{number:080}", "dates": dates, "source": "ক" * 200}
        sue.call("family/add", id=case_id, details=details)
    events = sue.call("cases/get", id=case_id)["basis"]["family_events"]
    for event in events[1:]:
        sue.answer(case_id, event, "after", gap={"lowest": (born - event["dates"]["last"]) // 12})
    sue.answer(case_id, events[0], "after")
    asked = {"landmark_id": events[0]["id"], "name": events[0]["name"]}
    sue.timed("a follow-up", "interview/follow_up", id=case_id, asked=asked, reply="after", gap={"lowest": 0})
    said = {"reply": "after", "gap": {"lowest": 0}}
    edited = {"was": said, "now": said | {"remark": "ক" * 500}}
    sue.timed("a new remark", "interview/change", id=case_id, asked=asked, edited=edited)
    change = {"was": details, "now": details | {"source": "খ" * 200}}
    withdrawal = {"seen": events[-1], "is_withdrawn": True, "change": change}
    sue.timed("correcting and withdrawing a family event", "family/set_withdrawn", id=case_id, **withdrawal)
    for step in ("review/submit", "review/approve"):
        basis = sue.timed("reading the largest family", "cases/get", id=case_id)["basis"]
        sue.timed(step, step, seen=basis)
    return case_id


def expect_a_prompt_reply(sue, export, arguments):
    """The request may be refused, so long as that takes little work."""
    began = time.monotonic()
    reply, body = sue.post(export, arguments)
    seconds = time.monotonic() - began
    assert reply.status in (200, 400, 404), f"{export} got {reply.status}: {body[:200]}"
    assert seconds < 3, f"{export} took {seconds:.0f} s over {json.dumps(arguments)[:60]}"


def send_the_longest_texts(sue):
    """Fills the texts that have no limit in their type with as many different parts as a request holds."""
    basis = sue.call("cases/get", id=sue.open_case("Ravi Sen"))["basis"]
    case_id, response = basis["id"], {"reply": "after"}
    for separator in (" ", ",", ",status:"):
        text = separator.join(f"x{n}" for n in range(1_600_000 // (7 + len(separator))))
        for export, arguments in [
            ("case_list/list", {"query": {"search": text}}),
            ("case_list/list", {"query": {"filter": text}}),
            ("case_list/list", {"query": {"sort": text}}),
            ("cases/get", {"id": text}),
            ("interview/record", {"id": case_id, "asked": {"landmark_id": text, "name": ""}, "response": response}),
            ("interview/remove", {"id": case_id, "landmark_id": text, "seen": response}),
            ("review/hand_over", {"seen": basis, "registrar_id": text}),
            ("people/withdraw", {"id": text}),
        ]:
            expect_a_prompt_reply(sue, export, arguments)


def main():
    with tempfile.TemporaryDirectory() as folder:
        server = start(folder)
        try:
            sue = Supervisor()
            add_an_event_each_quarter(sue)
            calendar = sue.call("calendar/list")
            with ThreadPoolExecutor(8) as pool:
                list(pool.map(lambda n: open_many_cases(sue.cookie, range(n, CASES, 8), calendar[:3]), range(8)))

            sue = Supervisor(sue.cookie)
            may_1979 = 1979 * 12 + 4
            case_id = approve_the_longest_interview(sue, calendar, born=may_1979)
            family_id = approve_the_largest_family(sue, born=may_1979)

            server.kill()
            server.wait()
            server = start(folder)
            sue = Supervisor()
            april_to_july = list(range(may_1979 - 1, may_1979 + 3))
            assert sue.call("cases/get", id=case_id)["basis"]["best_months"] == april_to_july
            assert sue.call("cases/get", id=family_id)["basis"]["best_months"] == [may_1979, may_1979 + 1]
            assert sue.timed("the list", "case_list/list", query={})["page"]["total"] == CASES + 2
            assert sue.timed("a search", "case_list/list", query={"search": "mina"})["page"]["total"] == 1
            by_name = sue.timed("a long page", "case_list/list", query={"sort": "name", "page_size": 100})
            assert by_name["page"]["rows"][0]["name"] == "Mina Das"
            send_the_longest_texts(sue)
        finally:
            server.kill()
            server.wait()


if __name__ == "__main__":
    main()
