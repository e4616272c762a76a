#!/usr/bin/env python3
"""Takes the largest shortlist through the built server, and works its results out separately."""
import json
import os
import random
import re
import subprocess
import tempfile
import time
import urllib.request
import uuid
from pathlib import Path

CRITERIA, CANDIDATES, MEMBERS = 8, 12, 20
GONE = 25  # There's no limit on these, so this is just more than there are places.
DROPS, MINIMUM = 24, 1
PASSWORD = "a-long-password"


class Client:
    cookie = ""

    def call(self, export, **arguments):
        headers = {
            "Content-Type": "application/json",
            "Idempotency-Key": uuid.uuid4().hex,
            "Cookie": self.cookie,
        }
        url = f"{os.environ['URL']}/_calls/{export}"
        request = urllib.request.Request(url, json.dumps(arguments).encode(), headers)
        with urllib.request.urlopen(request, timeout=30) as reply:
            if cookies := reply.headers.get_all("Set-Cookie"):
                self.cookie = "; ".join(cookie.split(";")[0] for cookie in cookies)
            return json.loads(reply.read() or "null")


def wait_for(log, pattern, offset=0):
    for _ in range(600):
        if found := re.search(pattern, log.read_text()[offset:]):
            return found
        time.sleep(0.05)
    raise TimeoutError(f"{pattern} isn't in the log:\n{log.read_text()[offset:]}")


def signed_in(email):
    client = Client()
    client.call("account/sign_in", email=email, password=PASSWORD)
    return client


def padded(text):
    """Adds as many direction controls as a text of the greatest length may have."""
    return "".join(f"{char}\u202e" for char in text)


NOTE = padded("語" * 200)


def longest_address(n):
    return f"{n:02}{'é' * 31}@{'a' * 63}.{'b' * 63}.{'c' * 53}.example"


def seated(researcher, shortlist, n, log):
    email, offset = longest_address(n), len(log.read_text())
    researcher.call("people/invite", name=padded("語" * 100), email=email, role="member")
    code = wait_for(log, r"/reset#([\w-]+)", offset)[1]
    Client().call("reset/set_password", code=code, password=PASSWORD)
    researcher.call("team/invite", id=shortlist, addresses=[email])
    member = signed_in(email)
    member.call("team/accept", id=shortlist)
    return member


def locked_shortlist(researcher, scores):
    details = {"title": padded("語" * 80), "brief": padded("語" * 500)}
    shortlist = researcher.call("shortlists/start", details=details)
    for n in range(3, CRITERIA):
        criterion = {"name": padded(f"{n:語<40}"), "hint": NOTE, "minimum": MINIMUM}
        researcher.call("scoring/add_criterion", id=shortlist, typed=criterion)
    criteria = researcher.call("board/get", id=shortlist)["sheet"]["criteria"]
    for n, row in enumerate(scores):
        ratings = [
            {"criterion_id": criterion["id"], "score": score, "evidence": NOTE}
            for criterion, score in zip(criteria, row)
        ]
        candidate = {"name": padded(f"{n:語<40}"), "note": NOTE, "ratings": ratings}
        researcher.call("scoring/add_candidate", id=shortlist, typed=candidate)
    sheet = researcher.call("board/get", id=shortlist)["sheet"]
    researcher.call("stages/open_weighting", id=shortlist, seen=sheet)
    return shortlist


def highest(values):
    return [at for at, value in enumerate(values) if value == max(values)]


def check(results, scores, everyones, running):
    def totals(weights):
        return [sum(s * w for s, w in zip(row, weights)) for row in scores]

    def favorites(weights):
        return [running[at] for at in highest([totals(weights)[it] for it in running])]

    def costs(weights):
        best = totals(weights)[favorites(weights)[0]]
        return [
            {"candidate": at, "lead": total - best}
            for at, total in enumerate(totals(weights))
            if at not in running and total >= best
        ]

    together = [sum(column) for column in zip(*everyones)]
    winners = favorites(together)
    assert results["winners"] == winners and len(results["outcomes"]) == MEMBERS
    assert results["costs"] == costs(together)
    for outcome, weights in zip(results["outcomes"], everyones):
        own = favorites(weights)
        pairs = [] if set(own) & set(winners) else [(a, b) for a in own for b in winners]
        assert outcome["favorites"] == own and outcome["costs"] == costs(weights)
        assert [found["main_reasons"] for found in outcome["disagreements"]] == [
            highest([(x - y) * w for x, y, w in zip(scores[a], scores[b], weights)])
            for a, b in pairs
        ]


def play(log):
    dice = random.Random(1)
    scores = [[dice.randint(0, 10) for _ in range(CRITERIA)] for _ in range(CANDIDATES)]
    everyones = [dice.sample([40, 25, 15, 10, 5, 5, 0, 0], CRITERIA) for _ in range(MEMBERS)]
    researcher = signed_in("admin@example.com")
    shortlist = locked_shortlist(researcher, scores)
    leavers = range(MEMBERS, MEMBERS + GONE)
    for n in leavers:
        seated(researcher, shortlist, n, log).call("team/leave", id=shortlist)
    for n, weights in enumerate(everyones):
        member = seated(researcher, shortlist, n, log)
        member.call("weighing/save", id=shortlist, change={"was": [0] * CRITERIA, "now": weights})

    # In a second round, only the last member saves again.
    for move in ["reveal_weights", "reopen_weighting"]:
        progress = researcher.call("board/get", id=shortlist)["progress"]
        researcher.call(f"stages/{move}", id=shortlist, seen=progress)
    member.call("weighing/save", id=shortlist, change={"was": weights, "now": weights})
    progress = researcher.call("board/get", id=shortlist)["progress"]
    statuses = [status for _, status in progress["counted"]]
    assert statuses == ["carried_over"] * (MEMBERS - 1) + ["saved_this_round"]
    researcher.call("stages/reveal_weights", id=shortlist, seen=progress)
    board = member.call("board/get", id=shortlist)
    running = [at for at, row in enumerate(scores) if min(row[3:]) >= MINIMUM]
    assert 2 < len(running) < CANDIDATES
    check(board["results"], scores, everyones, running)

    # Each winner in turn is dropped, and all but the last two are brought back.
    for n in range(DROPS):
        winner = board["results"]["winners"][0]
        which = {"id": shortlist, "candidate_id": board["sheet"]["candidates"][winner]["id"]}
        researcher.call("drops/drop", **which, reason=NOTE)
        if n < DROPS - 2:
            researcher.call("drops/bring_back", **which)
        else:
            running.remove(winner)
        board = member.call("board/get", id=shortlist)
        check(board["results"], scores, everyones, running)
    assert len(board["drop_log"]) == 2 * DROPS - 2

    chosen = board["sheet"]["candidates"][board["results"]["winners"][0]]["id"]
    seen = {"progress": board["progress"], "drop_log_size": len(board["drop_log"])}
    researcher.call("stages/record_choice", id=shortlist, seen=seen, candidate_id=chosen, reason="")
    assert member.call("board/get", id=shortlist)["choice"]["follows_weights"]
    assert "\u202e" not in json.dumps(board, ensure_ascii=False)

    addresses = [longest_address(n) for n in range(MEMBERS)]
    assert [it["address"] for it in board["members"]] == addresses
    assert sorted(it["address"] for it in board["gone"]) == [longest_address(n) for n in leavers]
    copy = researcher.call("shortlists/start_again", id=shortlist)
    assert researcher.call("board/get", id=copy)["invited"] == addresses


def main():
    with tempfile.TemporaryDirectory() as folder:
        log = Path(folder, "server.log")
        settings = os.environ | {
            "DATA": f"{folder}/data",
            "SMTP": "log",
            "ADMIN_EMAIL": "admin@example.com",
            "ADMIN_PASSWORD": PASSWORD,
        }
        with log.open("w") as out:
            server = subprocess.Popen([os.environ["PROGRAM"]], env=settings, stdout=out, stderr=out)
        try:
            wait_for(log, r"ready \d+")
            play(log)
        finally:
            server.terminate()
            server.wait()


main()
