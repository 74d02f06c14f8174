#!/usr/bin/env python3
"""Runs the built server with full sheets and twenty seasons of history, and kills it once."""
import datetime
import http.client
import json
import os
import subprocess
import time

SQUAD = 1000  # players in each club
SIDE = 50  # the most that one side of a sheet may list
ROUNDS = 800  # matches for each team, one every nine days
SUSPENDED = 200  # players whom the first team once had suspended
STUCK = 200  # players with a suspension that none of its team's matches can serve
FIRST_DAY = datetime.date(2001, 9, 1)
LOGIN = {"name": "registrar", "password": "seven metre throw"}


def start():
    env = dict(os.environ, REGISTRAR_NAME=LOGIN["name"], REGISTRAR_PASSWORD=LOGIN["password"])
    server = subprocess.Popen([os.environ["PROGRAM"]], env=env, stdout=subprocess.PIPE,
                              stderr=open("server.log", "a"))
    assert server.stdout.readline(), "the server didn't start"
    return server


class Client:
    def __init__(self):
        self.connection = http.client.HTTPConnection("127.0.0.1", int(os.environ["PORT"]), timeout=60)
        self.headers = {"Content-Type": "application/json"}
        self.headers["Authorization"] = "Bearer " + self.call("POST", "/login", LOGIN)["token"]

    def call(self, method, path, body=None):
        self.connection.request(method, path, body and json.dumps(body), self.headers)
        reply = self.connection.getresponse()
        text = reply.read()
        assert reply.status in (200, 201), (method, path, reply.status, text)
        return json.loads(text)

    def timed(self, method, path, body=None):
        began = time.monotonic()
        reply = self.call(method, path, body)
        print(f"{(time.monotonic() - began) * 1000:6.0f} ms  {method} {path}")
        return reply


def side(club, first=0):
    return [f"{club}{number}" for number in range(first, first + SIDE)]


def throw_off(day):
    return f"{FIRST_DAY + datetime.timedelta(days=day)}T14:00"


def schedule(api, match, rank, day):
    api.call("PUT", f"/matches/{match}",
             {"home": f"gog-{rank}", "away": f"ajax-{rank}", "starts": throw_off(day)})


def fill(api):
    api.call("PUT", "/rules/2001", {"age_groups": {"senior": {}}, "transfer_wait_days": 14,
                                    "stronger_team_bar": {"matches": 2, "within_days": 21}})
    api.call("PUT", "/clubs/kif", {"name": "kif"})
    for club in ("gog", "ajax"):
        api.call("PUT", f"/clubs/{club}", {"name": club})
        for rank in (1, 2):
            api.call("PUT", f"/teams/{club}-{rank}", {"club": club, "name": club, "rank": rank,
                                                     "age_group": "senior", "category": "women"})
        for number in range(SQUAD):
            api.call("POST", "/players", {"id": f"{club}{number}", "name": "æ" * 100,
                                          "born": "1985-01-01", "gender": "female",
                                          "license": {"club": club, "from": "2001-07-01"}})

    # The first teams always field the same players, and the second teams field others.
    for number in range(ROUNDS):
        for rank in (1, 2):
            match, first = f"m{rank}-{number}", SIDE * (rank - 1)
            schedule(api, match, rank, 9 * number + rank)
            api.call("PUT", f"/matches/{match}/sheet",
                     {"home": side("gog", first), "away": side("ajax", first)})

    for number in range(SUSPENDED):
        api.call("PUT", f"/players/gog{SQUAD - 1 - number}/suspensions/red-card",
                 {"team": "gog-1", "starts": throw_off(9 * number), "matches": 3})
    for number in range(STUCK):
        player = f"/players/ajax{SQUAD - 1 - number}"
        if number % 4 == 0:
            api.call("PUT", player, {"name": "Leif", "born": "1985-01-01", "gender": "male"})
        else:
            api.call("PUT", f"{player}/licenses/2001-08-01", {"club": "kif"})
        api.call("PUT", f"{player}/suspensions/red-card",
                 {"team": "ajax-1", "starts": throw_off(0), "matches": 3})
    schedule(api, "next", 2, 9 * ROUNDS)


def check(api):
    lineup = api.timed("PUT", "/matches/next/lineups/gog-2", {"players": side("gog")})
    assert all(it["reasons"] == ["played_for_stronger_team"] for it in lineup["players"])
    squad = api.timed("GET", "/matches/next/squads/gog-2")
    assert sum(it["eligible"] for it in squad["players"]) == SQUAD - SIDE
    api.timed("GET", "/players/gog0/teams")

    # The oldest sheets turn out to have had the second teams' players on them.
    swapped = {"home": side("gog", SIDE), "away": side("ajax", SIDE)}
    assert api.timed("PUT", "/matches/m1-0/sheet", swapped)["changed_verdicts"] == []
    changed = api.timed("PUT", "/matches/m1-1/sheet", swapped)["changed_verdicts"]
    assert [it["match"] for it in changed] == ["m2-1"] * 2 * SIDE + ["m2-2"] * 2 * SIDE
    assert api.timed("DELETE", "/matches/m1-2/sheet")["changed_verdicts"] == []

    # The longest suspension goes back and forth between two teams, and she plays for one of them.
    moves = [{"team": f"ajax-{1 + number % 2}", "from": throw_off(9 * 70 * number)}
             for number in range(1, 11)]
    longest = api.timed("PUT", "/players/ajax0/suspensions/red-card",
                        {"team": "ajax-1", "starts": throw_off(0), "matches": 10_000,
                         "continues": moves})
    assert len(longest["suspensions"][0]["served_in"]) == 2 + 5 * 70
    assert len(longest["changed_verdicts"]) == ROUNDS - 3

    # A transfer that was never recorded puts a whole career in the wrong.
    moved = api.timed("PUT", "/players/gog0/licenses/2001-08-01", {"club": "ajax"})
    assert len(moved["changed_verdicts"]) == ROUNDS - 3
    return api.timed("GET", "/violations?from=2001-07-01")


server = start()
try:
    api = Client()
    fill(api)
    violations = check(api)

    server.kill()
    server.wait()
    server = start()
    assert Client().call("GET", "/violations?from=2001-07-01") == violations

    server.terminate()
    assert server.wait(timeout=30) == 0
finally:
    server.kill()
