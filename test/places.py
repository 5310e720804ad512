#!/usr/bin/env python3
"""Who gets a place on the built server, under real limits on files and memory."""
import time

from rink import NEW_GAME, Client, fill_with_scoreboards, log_in, server


def many_scoreboards():
    with server():
        game = log_in().ok(NEW_GAME)
        for scoreboard in [Client() for _ in range(200)]:
            assert scoreboard.ok("status") == game


def full_server():
    """The server works out how many places it has from its limit on open files."""
    with server(max_files=128):
        operator, *others = [log_in() for _ in range(16)]
        scoreboards = fill_with_scoreboards()
        assert len(scoreboards) >= 32, len(scoreboards)

        # Everyone is now idle, the operator for longest, and only the scoreboards give way.
        time.sleep(6)
        newcomers = [log_in() for _ in scoreboards]
        assert all(scoreboard.read_line() == "" for scoreboard in scoreboards)
        assert Client().send("status") == "error server_full"
        game = operator.ok(NEW_GAME)
        assert all(other.ok("status") == game for other in others + newcomers)


def operator_comes_back(limit, kept, **machine):
    """Scoreboards take all the places that they can while the operator is away."""
    with server("--manual-clock", **machine):
        operator = log_in()
        for line in [NEW_GAME, "think red", "advance 0:10"]:
            operator.ok(line)
        operator.stream.close()

        scoreboards = fill_with_scoreboards()
        operators = [log_in() for _ in range(kept)]
        game = operators[0].ok("throw")
        assert (game["phase"], game["red"]) == ("stone", "29:50.000")
        assert len(scoreboards) == limit, len(scoreboards)
        assert all(scoreboard.ok("status") == game for scoreboard in scoreboards)


many_scoreboards()
full_server()
operator_comes_back(limit=688, kept=16, max_files=1_024)
operator_comes_back(limit=24, kept=16, max_files=64)
operator_comes_back(limit=188, kept=16, STET_MEMORY="16M")
