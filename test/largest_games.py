#!/usr/bin/env python3
"""The largest games that the quotas allow, on the built server."""
import time

from rink import NEW_GAME, Client, log_in, read_log, server


def play_largest_game(operator):
    """Plays 5,000 stretches in 100 ends, of which 92 are extra, and leaves yellow thinking."""
    operator.ok(NEW_GAME)
    for end in range(1, 101):
        if end > 1:
            operator.ok("end")
        if end > 8:
            operator.ok("tie")
        for team in ["red", "yellow"] * 25:
            operator.ok(f"think {team}")
            operator.ok("advance 0:01")


def largest_game():
    with server("--manual-clock"):
        operator = log_in()
        play_largest_game(operator)
        assert operator.send("think red") == "error game_full"
        assert operator.send("timeout yellow") == "error game_full"
        assert len(read_log(operator)) == 5_000
        assert operator.ok("move 1 yellow")["red"] == "4:05.000"
        assert operator.ok("move 5000 red")["red"] == "4:04.000"
        assert operator.ok("retime 4999 start +0:00.5")["red"] == "4:04.500"
        assert operator.send("retime 5000 start -0:00.001") == "error overlap"
        assert operator.send("insert red 83:18 83:18.5") == "error game_full"
        assert operator.ok("end")["out"] == "none"
        assert operator.send("tie") == "error game_full"

        scoreboard, started = Client(), time.monotonic()
        for _ in range(200):
            scoreboard.ok("status")
        print(f"a status of the largest game takes {(time.monotonic() - started) * 5:.2f} ms")


def first_out_in_largest_game():
    """Both teams run out in the last end, and game time is nearly as long as it can be."""

    def first_out():
        started = time.monotonic()
        heading = operator.ok("log")
        print(f"a log of the largest game takes {(time.monotonic() - started) * 1000:.1f} ms")
        for _ in range(5_000):
            operator.read_line()
        return heading.get("first_out")

    with server("--manual-clock", STET_MEMORY="16M"):
        operator = log_in()
        play_largest_game(operator)
        for line in ["advance 16666660000:00", "throw"]:
            operator.ok(line)
        assert first_out() is None

        # Red's last stretch grows into the room that yellow's gives up.
        for line in ["retime 5000 start +5:00", "retime 4999 stop +5:00"]:
            operator.ok(line)
        assert first_out() == "red"
        for line in ["move 4999 yellow", "move 5000 red"]:
            operator.ok(line)
        assert first_out() == "yellow"

        assert operator.send("clear") == "error game_in_play"
        assert operator.send("abandon") == "ok"
        assert operator.send("status") == "error no_game"


def most_timeouts():
    """Each timeout needs room for the stretch that follows it, so a game holds 4,999."""
    with server("--manual-clock", STET_MEMORY="16M"):
        operator = log_in()
        operator.ok(NEW_GAME.replace(" timeouts=1", " timeouts=4999"))
        operator.ok("think red")
        for _ in range(4_999):
            operator.ok("timeout yellow")
            operator.ok("move timeout red")
            operator.ok("advance 1:00")
        assert operator.send("timeout yellow") == "error game_full"

        # A move needs no room, so it works in a full game.
        full = operator.ok("status")
        assert (full["red_timeouts"], full["yellow_timeouts"]) == ("0", "4999")
        moved = operator.ok("move timeout yellow")
        assert moved == {**full, "red_timeouts": "1", "yellow_timeouts": "4998"}
        assert operator.ok("move timeout red") == full


def longest_log():
    """Inserts 4,999 stretches at the latest times that a game can reach, and then retimes each."""
    minute = 16_666_660_000
    with server("--manual-clock", STET_MEMORY="16M"):
        operator = log_in()
        for line in [NEW_GAME, "advance 16666666666:40", "think red"]:
            operator.ok(line)
        for i in range(4_999):
            operator.ok(f"insert yellow {minute + i}:00 {minute + i + 1}:00")
        assert operator.send("insert red 0:00 0:01") == "error game_full"
        for number in range(2, 5_001):
            game = operator.ok(f"retime {number} stop -0:59.999")
        assert (game["running"], game["stretch"], game["yellow"]) == ("red", "1", "29:55.001")

        log = read_log(operator)
        assert len(log) == 5_000 and log[0]["stop"] == "none"
        assert log[-1]["stop"] == f"{minute + 4_998}:00.001"


largest_game()
first_out_in_largest_game()
most_timeouts()
longest_log()
