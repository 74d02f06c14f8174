#!/usr/bin/env python3
"""Runs the built server with full sheets and twenty seasons of history, and kills it once.

Then it plans a season for a club of 40 teams, and leaves one without any sheets."""
import datetime
import http.client
import json
import os
import subprocess
import time

SQUAD = 1000  # players in each club
SIDE = 50  # the most that one side of a sheet may list
ROUNDS = 800  # matches for each team, one every nine days
SUSPENDED = 200  # players whom the first team once had suspended
STUCK = 200  # players with a suspension that none of its team's matches can serve
TEAMS = 40  # in the big club
WEEKS = 40  # for which it has saved lineups
FIRST_DAY = datetime.date(2001, 9, 1)
LOGIN = {"name": "registrar", "password": "seven metre throw"}


def start():
    env = dict(os.environ, REGISTRAR_NAME=LOGIN["name"], REGISTRAR_PASSWORD=LOGIN["password"])
    server = subprocess.Popen([os.environ["PROGRAM"]], env=env, stdout=subprocess.PIPE,
                              stderr=open("server.log", "a"))
    assert server.stdout.readline(), "the server didn't start"
    return server


class Client:
    def __init__(self):
        self.connection = http.client.HTTPConnection("127.0.0.1", int(os.environ["PORT"]), timeout=60)
        self.headers = {"Content-Type": "application/json"}
        self.headers["Authorization"] = "Bearer " + self.call("POST", "/login", LOGIN)["token"]

    def call(self, method, path, body=None):
        self.connection.request(method, path, body and json.dumps(body), self.headers)
        reply = self.connection.getresponse()
        text = reply.read()
        assert reply.status in (200, 201), (method, path, reply.status, text)
        return json.loads(text)

    def timed(self, method, path, body=None):
        began = time.monotonic()
        reply = self.call(method, path, body)
        print(f"{(time.monotonic() - began) * 1000:6.0f} ms  {method} {path}")
        return reply


def side(club, first=0):
    return [f"{club}{number}" for number in range(first, first + SIDE)]


def throw_off(day):
    return f"{FIRST_DAY + datetime.timedelta(days=day)}T14:00"


def schedule(api, match, rank, day):
    api.call("PUT", f"/matches/{match}",
             {"home": f"gog-{rank}", "away": f"ajax-{rank}", "starts": throw_off(day)})


def set_rules(api, within_days):
    api.call("PUT", "/rules/2001", {"age_groups": {"senior": {}}, "transfer_wait_days": 14,
                                    "stronger_team_bar": {"matches": 2, "within_days": within_days}})


def fill(api):
    set_rules(api, within_days=21)
    api.call("PUT", "/clubs/kif", {"name": "kif"})
    for club in ("gog", "ajax"):
        api.call("PUT", f"/clubs/{club}", {"name": club})
        for rank in (1, 2):
            api.call("PUT", f"/teams/{club}-{rank}", {"club": club, "name": club, "rank": rank,
                                                     "age_group": "senior", "category": "women"})
        for number in range(SQUAD):
            api.call("POST", "/players", {"id": f"{club}{number}", "name": "æ" * 100,
                                          "born": "1985-01-01", "gender": "female",
                                          "license": {"club": club, "from": "2001-07-01"}})

    # The first teams always field the same players, and the second teams field others.
    for number in range(ROUNDS):
        for rank in (1, 2):
            match, first = f"m{rank}-{number}", SIDE * (rank - 1)
            schedule(api, match, rank, 9 * number + rank)
            api.call("PUT", f"/matches/{match}/lineups/gog-{rank}", {"players": side("gog", first)})
            api.call("PUT", f"/matches/{match}/sheet",
                     {"home": side("gog", first), "away": side("ajax", first)})

    for number in range(SUSPENDED):
        api.call("PUT", f"/players/gog{SQUAD - 1 - number}/suspensions/red-card",
                 {"team": "gog-1", "starts": throw_off(9 * number), "matches": 3})
    for number in range(STUCK):
        player = f"/players/ajax{SQUAD - 1 - number}"
        if number % 4 == 0:
            api.call("PUT", player, {"name": "Leif", "born": "1985-01-01", "gender": "male"})
        else:
            api.call("PUT", f"{player}/licenses/2001-08-01", {"club": "kif"})
        api.call("PUT", f"{player}/suspensions/red-card",
                 {"team": "ajax-1", "starts": throw_off(0), "matches": 3})
    schedule(api, "next", 2, 9 * ROUNDS)


def read_verdicts_and_stalls(api):
    lineup = api.timed("PUT", "/matches/next/lineups/gog-2", {"players": side("gog")})
    assert all(it["reasons"] == ["played_for_stronger_team"] for it in lineup["players"])
    squad = api.timed("GET", "/matches/next/squads/gog-2")
    assert sum(it["eligible"] for it in squad["players"]) == SQUAD - SIDE
    api.timed("GET", "/players/gog0/teams")
    stalled = api.timed("GET", "/suspensions/stalled")["suspensions"]
    assert [it["player"] for it in stalled] == [f"ajax{it}" for it in range(SQUAD - STUCK, SQUAD)]


def withdraw_and_restore_sheets(api):
    """The first team's last two sheets are withdrawn, so its lineups count again."""
    api.call("DELETE", f"/matches/m1-{ROUNDS - 2}/sheet")
    assert "changed_lineups" not in api.timed("DELETE", f"/matches/m1-{ROUNDS - 1}/sheet")
    lineup = api.timed("GET", "/matches/next/lineups/gog-2")
    assert all(it["warnings"][0]["kind"] == "may_be_barred" for it in lineup["players"])
    for number in (ROUNDS - 2, ROUNDS - 1):
        spoiled = api.timed("PUT", f"/matches/m1-{number}/sheet",
                            {"home": side("gog"), "away": side("ajax")})
    assert len(spoiled["changed_lineups"]) == SIDE


def second_teams_sheet(**more):
    return {"home": side("gog", SIDE), "away": side("ajax", SIDE), **more}


def correct_oldest_sheets(api):
    """They turn out to have had the second teams' players. Returns the verdicts that change."""
    assert api.timed("PUT", "/matches/m1-0/sheet", second_teams_sheet())["changed_verdicts"] == []
    changed = api.timed("PUT", "/matches/m1-1/sheet", second_teams_sheet())["changed_verdicts"]
    assert [it["match"] for it in changed] == ["m2-1"] * 2 * SIDE + ["m2-2"] * 2 * SIDE
    return changed


def move_sheet_twenty_years_and_back(api, changed):
    """Moving the corrected sheet away undoes the verdicts that it `changed`.

    At its new start it serves a suspension for each of the first teams' players."""
    for club in ("gog", "ajax"):
        for player in side(club):
            api.call("PUT", f"/players/{player}/suspensions/red-card",
                     {"team": f"{club}-1", "starts": throw_off(9 * ROUNDS - 3), "matches": 1})
    away = api.timed("PUT", "/matches/m1-1/sheet",
                     second_teams_sheet(starts=throw_off(9 * ROUNDS - 1)))
    assert away["changed_verdicts"] == [dict(it, was=it["now"], now=it["was"]) for it in changed]
    assert len(away["changed_lineups"]) == SIDE
    back = api.timed("PUT", "/matches/m1-1/sheet", second_teams_sheet(starts=throw_off(10)))
    assert back["changed_verdicts"] == changed


def withdraw_old_sheet(api):
    assert api.timed("DELETE", "/matches/m1-2/sheet")["changed_verdicts"] == []


def record_longest_suspension(api):
    """It goes back and forth between two teams, and she plays for one of them."""
    moves = [{"team": f"ajax-{1 + number % 2}", "from": throw_off(9 * 70 * number)}
             for number in range(1, 11)]
    longest = api.timed("PUT", "/players/ajax0/suspensions/red-card",
                        {"team": "ajax-1", "starts": throw_off(0), "matches": 10_000,
                         "continues": moves, "replace": True})
    assert len(longest["suspensions"][0]["served_in"]) == 2 + 5 * 70
    assert len(longest["changed_verdicts"]) == ROUNDS - 3


def backdate_transfer(api):
    """A transfer that was never recorded puts a whole career in the wrong."""
    moved = api.timed("PUT", "/players/gog0/licenses/2001-08-01", {"club": "ajax"})
    assert len(moved["changed_verdicts"]) == ROUNDS - 3


def add_big_club(api, club, player_count):
    for name in (club, f"{club}-rival"):
        api.call("PUT", f"/clubs/{name}", {"name": name})
        for team in range(TEAMS):
            api.call("PUT", f"/teams/{name}-{team}", {"club": name, "name": name, "rank": team + 1,
                                                     "age_group": "senior", "category": "women"})
    players = [f"{club}{number}" for number in range(player_count)]
    for player in players:
        api.call("POST", "/players", {"id": player, "name": "æ" * 100, "born": "1985-01-01",
                                      "gender": "female",
                                      "license": {"club": club, "from": "2001-07-01"}})
    return players


def plan_season(api, club, size, squads, within_days):
    """Each team plays weekly with `size` players. With fewer squads than teams, they share them."""
    print(f"{TEAMS} teams, {squads} squads of {size}, a bar of {within_days} days")
    set_rules(api, within_days)
    players = add_big_club(api, club, size * squads)

    # The matches are put off while the lineups go in, so that no reply has the others to warn of.
    matches = {f"{club}-{team}-{week}": (team, week)
               for week in range(WEEKS) for team in range(TEAMS)}

    def put_match(match, status):
        team, week = matches[match]
        api.call("PUT", f"/matches/{match}", {"home": f"{club}-{team}", "away": f"{club}-rival-{team}",
                                              "starts": throw_off(7 * week), "status": status})

    for match, (team, _) in matches.items():
        put_match(match, "scheduled")
        api.call("PUT", f"/matches/{match}/lineups/{club}-{team}",
                 {"players": players[size * (team % squads):][:size]})
        put_match(match, "postponed")
    for match in matches:
        put_match(match, "scheduled")

    first, last = (FIRST_DAY + datetime.timedelta(days=day) for day in (70, 100))
    month = api.timed("GET", f"/clubs/{club}/lineups?from={first}&through={last}")["lineups"]
    assert len(month) == 5 * TEAMS
    status, warned = ("clear", 0) if squads == TEAMS else ("warning", size)
    assert all(it["status"] == status and len(it["players"]) == warned for it in month)

    squad = {"players": players[:size]}
    assert api.timed("PUT", f"/matches/{club}-0-0/lineups/{club}-0", squad)["all_eligible"]
    assert len(api.timed("GET", f"/matches/{club}-0-10/squads/{club}-0")["players"]) == len(players)
    for week in (0, 1):
        sheet = api.timed("PUT", f"/matches/{club}-0-{week}/sheet",
                          {"home": players[:size], "away": []})
    weaker, weeks_barred = TEAMS // squads - 1, min((within_days - 1) // 7, WEEKS - 1) - 1
    assert len(sheet.get("changed_lineups", [])) == size * weaker * weeks_barred

    # The second match is moved to after the season, which lifts those bars, and back.
    for day in (7 * WEEKS, 7):
        moved = api.timed("PUT", f"/matches/{club}-0-1/sheet",
                          {"home": players[:size], "away": [], "starts": throw_off(day)})
        assert len(moved.get("changed_lineups", [])) == size * weaker * weeks_barred
    suspended = api.timed("PUT", f"/players/{players[0]}/suspensions/red-card",
                          {"team": f"{club}-0", "starts": throw_off(8), "matches": 1})
    assert len(suspended["changed_lineups"]) == (weaker + 1) * (WEEKS - 2)


def leave_season_unreported(api, club):
    """Only the last week has lineups, and the bar looks back over the whole season."""
    print(f"{TEAMS} teams with no sheets, {SQUAD} players, a bar of 365 days")
    set_rules(api, within_days=365)
    players, last = add_big_club(api, club, SQUAD), WEEKS - 1
    for week in range(WEEKS):
        for team in range(TEAMS):
            api.call("PUT", f"/matches/{club}-{team}-{week}",
                     {"home": f"{club}-{team}", "away": f"{club}-rival-{team}",
                      "starts": throw_off(7 * week)})
    size = SQUAD // TEAMS
    for team in range(TEAMS):
        api.call("PUT", f"/matches/{club}-{team}-{last}/lineups/{club}-{team}",
                 {"players": players[size * team:][:size]})

    def warning(team):
        matches = [match for week in range(last)
                   for match in sorted(f"{club}-{stronger}-{week}" for stronger in range(team))]
        return {"kind": "sheet_missing", "matches": matches}

    weakest = TEAMS - 1
    path, longest = f"/matches/{club}-{weakest}-{last}", warning(weakest)
    squad = api.timed("GET", f"{path}/squads/{club}-{weakest}")["players"]
    assert len(squad) == SQUAD and all(it["warnings"][-1] == longest for it in squad)

    first, through = (FIRST_DAY + datetime.timedelta(days=7 * last - days) for days in (30, 0))
    month = api.timed("GET", f"/clubs/{club}/lineups?from={first}&through={through}")["lineups"]
    statuses = [it["status"] for it in month]
    assert statuses == ["missing"] * 4 * TEAMS + ["clear"] + ["warning"] * weakest

    lineup = api.timed("PUT", f"{path}/lineups/{club}-{weakest}", {"players": players[:SIDE]})
    assert lineup["all_eligible"] and all(it["warnings"][-1] == longest for it in lineup["players"])


server = start()
try:
    # Each of these goes on from what the one before it left.
    api = Client()
    fill(api)
    read_verdicts_and_stalls(api)
    withdraw_and_restore_sheets(api)
    changed_verdicts = correct_oldest_sheets(api)
    move_sheet_twenty_years_and_back(api, changed_verdicts)
    withdraw_old_sheet(api)
    record_longest_suspension(api)
    backdate_transfer(api)

    violations = api.timed("GET", "/violations?from=2001-07-01")
    server.kill()
    server.wait()
    server = start()
    assert Client().call("GET", "/violations?from=2001-07-01") == violations

    api = Client()
    plan_season(api, "big", size=16, squads=TEAMS, within_days=21)
    plan_season(api, "thin", size=16, squads=1, within_days=21)
    plan_season(api, "full", size=SIDE, squads=TEAMS // 2, within_days=365)
    leave_season_unreported(api, "late")

    server.terminate()
    assert server.wait(timeout=30) == 0
finally:
    server.kill()
