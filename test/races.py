#!/usr/bin/env python3
"""Sixteen operators send commands to the built server at once, on the real clock."""
import concurrent.futures
import random
import time

from rink import NEW_GAME, log_in, millis, read_log, server


def operators_who_disagree():
    """One clock or the other always runs, so together they have to lose just the time that passes."""

    def meddle(seed):
        client, rng = log_in(), random.Random(seed)
        for _ in range(300):
            team = rng.choice(["red", "yellow"])
            reply = client.send(rng.choice([f"think {team}", f"move {rng.randint(1, 99)} {team}"]))
            assert reply.startswith(("ok ", "error already_", "error no_such_stretch")), reply

    with server():
        operator = log_in()
        operator.ok(NEW_GAME)
        think_sent = time.monotonic()
        operator.ok("think red")
        think_answered = time.monotonic()
        with concurrent.futures.ThreadPoolExecutor(16) as pool:
            list(pool.map(meddle, range(16)))
        throw_sent = time.monotonic()
        game = operator.ok("throw")
        throw_answered = time.monotonic()

        used = {team: millis("30:00.000") - millis(game[team]) for team in ["red", "yellow"]}
        # The server reads its clock in whole milliseconds.
        least = (throw_sent - think_answered) * 1000 - 1
        most = (throw_answered - think_sent) * 1000 + 1
        assert least <= sum(used.values()) <= most, (least, used, most)
        log = read_log(operator)
        for team in used:
            assert used[team] == sum(millis(row["length"]) for row in log if row["team"] == team)


operators_who_disagree()
