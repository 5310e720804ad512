#!/usr/bin/env python3
"""An operator logs in to the built server while a crowd is being turned away."""
import collections
import concurrent.futures
import itertools
import time

from rink import NEW_GAME, TOKEN, Client, fill_with_scoreboards, log_in, server


def every(interval, seconds):
    started = time.monotonic()
    for i in range(round(seconds / interval)):
        time.sleep(max(0, started + i * interval - time.monotonic()))
        yield


def keep_asking(scoreboards, seconds):
    for _ in every(1, seconds):
        for scoreboard in scoreboards:
            assert scoreboard.ok("status")["running"] == "red"


def keep_arriving(line, refusal, per_second, batch, seconds):
    """Each client sends the line at once, and reads its refusal and hangs up a second later."""
    clients = collections.deque()

    def hang_up_oldest():
        client = clients.popleft()
        assert client.read_line() == f"error {refusal}"
        client.stream.close()

    for _ in every(batch / per_second, seconds):
        for _ in range(batch):
            clients.append(Client())
            clients[-1].write(line)
        while len(clients) > per_second:
            hang_up_oldest()
    while clients:
        hang_up_oldest()


def prompt_logins(line, refusal, per_second, batch, seconds, **machine):
    """Scoreboards are at their limit, more clients keep coming, and each login has to get in."""
    with server(**machine), concurrent.futures.ThreadPoolExecutor() as pool:
        operator = log_in()
        operator.ok(NEW_GAME)
        operator.ok("think red")
        operator.stream.close()

        scoreboards = fill_with_scoreboards()
        seated = pool.submit(keep_asking, scoreboards, seconds)
        turned_away = pool.submit(keep_arriving, line, refusal, per_second, batch, seconds)
        for _ in every(0.1, seconds):
            started = time.monotonic()
            reply = Client().send(f"login {TOKEN}")
            waited = time.monotonic() - started
            assert reply == "ok" and waited < 1, (reply, waited, refusal, batch, machine)
        seated.result()
        turned_away.result()


def prompt_logins_among_any_crowd():
    """It mustn't matter why clients are turned away, how they bunch, or what limits the places."""
    exchanges = [
        ("status", "server_full"),
        (f"login {TOKEN}x", "bad_token"),
        ("x" * 1_025, "line_too_long"),
    ]
    machines = [{"max_files": 64}, {"max_files": 1_024}, {"STET_MEMORY": "16M"}]
    for (line, refusal), batch, machine in itertools.product(exchanges, [1, 50], machines):
        prompt_logins(line, refusal, per_second=1_000, batch=batch, seconds=1, **machine)


def turned_away_but_still_connected():
    """Clients that are turned away and never hang up mustn't delay a login."""
    with server(max_files=64):
        clients = fill_with_scoreboards()
        for _ in range(50):
            started = time.monotonic()
            clients.append(Client())
            assert clients[-1].send("status") == "error server_full"
            log_in().stream.close()
            waited = time.monotonic() - started
            assert waited < 1, f"a login waited {waited:.1f} s"


turned_away_but_still_connected()
prompt_logins("status", "server_full", per_second=600, batch=1, seconds=10, max_files=1_024)
prompt_logins_among_any_crowd()
