#!/usr/bin/env python3
"""Runs the built server over real sockets."""
import concurrent.futures
import contextlib
import json
import os
import random
import re
import secrets
import socket
import subprocess
import time

from rink import NEW_GAME, PORT, TOKEN, Client, fill_with_scoreboards, log_in, server


def refusal_to_start(operators):
    command = [os.environ["PROGRAM"], "--listen", f"127.0.0.1:{PORT}"]
    env = {"OPERATORS": operators}
    result = subprocess.run(command, env=env, capture_output=True, text=True, timeout=10)
    assert (result.returncode, result.stdout) == (2, ""), result
    return result.stderr


def unfit_tokens():
    short, phrase, long = "z" * 15, "correct horse battery staple", "z" * 1_019
    for pairs in [f"ann:{short}", f"ann:{TOKEN},cyd:1234", f"ann:{phrase}", f"ann:{long}"]:
        message = refusal_to_start(pairs)
        assert "one word of 16 to 1,018 bytes" in message, message
        assert not any(part in message for part in re.split("[:,]", pairs)), message


def tokens_in_names():
    other = secrets.token_hex(16)
    as_json = json.dumps({TOKEN: "ann", other: f"x{TOKEN}y"})
    for operators in [f"{TOKEN}:{TOKEN}", f"ann:{TOKEN},x{TOKEN}y:{other}", as_json]:
        message = refusal_to_start(operators)
        assert "no name may contain a token" in message, message
        assert not any(part in message for part in [TOKEN, other, "ann"]), message


def shortest_and_longest_tokens():
    for token in ["z" * 16, "z" * 1_018]:
        with server(OPERATORS=f"ann:{token}"):
            assert Client().send(f"login {token}") == "ok"


def many_scoreboards():
    with server():
        game = log_in().ok(NEW_GAME)
        for scoreboard in [Client() for _ in range(200)]:
            assert scoreboard.ok("status") == game


def full_server():
    """The server works out how many places it has from its limit on open files."""
    with server(max_files=128):
        operator, *others = [log_in() for _ in range(16)]
        scoreboards = fill_with_scoreboards()
        assert len(scoreboards) >= 32, len(scoreboards)

        # Everyone is now idle, the operator for longest, and only the scoreboards give way.
        time.sleep(6)
        newcomers = [log_in() for _ in scoreboards]
        assert all(scoreboard.read_line() == "" for scoreboard in scoreboards)
        assert Client().send("status") == "error server_full"
        game = operator.ok(NEW_GAME)
        assert all(other.ok("status") == game for other in others + newcomers)


def operator_comes_back(limit, kept, **machine):
    """Scoreboards take all the places that they can while the operator is away."""
    with server("--manual-clock", **machine):
        operator = log_in()
        for line in [NEW_GAME, "think red", "advance 0:10"]:
            operator.ok(line)
        operator.stream.close()

        scoreboards = fill_with_scoreboards()
        operators = [log_in() for _ in range(kept)]
        game = operators[0].ok("throw")
        assert (game["phase"], game["red"]) == ("stone", "29:50.000")
        assert len(scoreboards) == limit, len(scoreboards)
        assert all(scoreboard.ok("status") == game for scoreboard in scoreboards)


def turned_away_but_still_connected():
    """The server waits for such clients to hang up, and a login mustn't have to wait with it."""
    with server(max_files=64):
        clients = fill_with_scoreboards()
        for _ in range(50):
            started = time.monotonic()
            clients.append(Client())
            assert clients[-1].send("status") == "error server_full"
            log_in().stream.close()
            waited = time.monotonic() - started
            assert waited < 1, f"a login waited {waited:.1f} s"


def millis(text):
    minutes, seconds = text.split(":")
    return int(minutes) * 60_000 + int(seconds.replace(".", ""))


def read_log(operator):
    count = int(operator.ok("log")["stretches"])
    return [dict(field.split("=") for field in operator.read_line().split()) for _ in range(count)]


def operators_who_disagree():
    """One clock or the other always runs, so together they have to lose just the time that passes."""

    def meddle(seed):
        client, rng = log_in(), random.Random(seed)
        for _ in range(300):
            team = rng.choice(["red", "yellow"])
            reply = client.send(rng.choice([f"think {team}", f"move {rng.randint(1, 99)} {team}"]))
            assert reply.startswith(("ok ", "error already_", "error no_such_stretch")), reply

    with server():
        operator = log_in()
        operator.ok(NEW_GAME)
        think_sent = time.monotonic()
        operator.ok("think red")
        think_answered = time.monotonic()
        with concurrent.futures.ThreadPoolExecutor(16) as pool:
            list(pool.map(meddle, range(16)))
        throw_sent = time.monotonic()
        game = operator.ok("throw")
        throw_answered = time.monotonic()

        used = {team: millis("30:00.000") - millis(game[team]) for team in ["red", "yellow"]}
        # The server reads its clock in whole milliseconds.
        least = (throw_sent - think_answered) * 1000 - 1
        most = (throw_answered - think_sent) * 1000 + 1
        assert least <= sum(used.values()) <= most, (least, used, most)
        log = read_log(operator)
        for team in used:
            assert used[team] == sum(millis(row["length"]) for row in log if row["team"] == team)


def play_a_game(operator):
    """Leaves the clocks at rest after 160 stretches, as late in a real game."""
    operator.ok(NEW_GAME)
    for team in ["red", "yellow"] * 80:
        operator.ok(f"think {team}")
    return operator.ok("throw")


@contextlib.contextmanager
def connect_strangers(count):
    """Each has had one reply. Their windows are small, so the rest back up in the server."""
    strangers = [socket.socket() for _ in range(count)]
    for stranger in strangers:
        stranger.settimeout(30)
        stranger.setsockopt(socket.SOL_SOCKET, socket.SO_RCVBUF, 2_048)
        stranger.setsockopt(socket.IPPROTO_TCP, socket.TCP_MAXSEG, 536)
        stranger.connect(("127.0.0.1", PORT))
        stranger.sendall(b"status\n")
        assert stranger.recv(1_024).startswith(b"ok ")
    yield strangers
    for stranger in strangers:
        stranger.close()


def throw_during_a_flood():
    """The clock has to stop when the operator says, however many lines strangers have sent."""
    with server():
        operator = log_in()
        before = play_a_game(operator)
        with connect_strangers(3_000) as strangers:
            think_sent = time.monotonic()
            operator.ok("think red")
            for stranger in strangers:
                stranger.sendall(b"status\n" * 1_000)
            thought = (time.monotonic() - think_sent) * 1000
            charged = millis(before["red"]) - millis(operator.ok("throw")["red"])

        # The second allows for a slow machine.
        assert charged < thought + 1_000, f"red thought for {thought:.0f} ms, and paid {charged}"


def strangers_who_never_read(lines):
    """As many as the server has places for mustn't use up its memory, and get anyone cut off."""
    with server(STET_MEMORY="16M"):
        operator = log_in()
        play_a_game(operator)
        with connect_strangers(188) as strangers:
            for stranger in strangers:
                stranger.sendall(lines)
                operator.ok("think red")
                time.sleep(0.005)
                operator.ok("throw")
            assert not any(s.getsockopt(socket.SOL_SOCKET, socket.SO_ERROR) for s in strangers)


def play_largest_game(operator):
    """Plays 5,000 stretches in 100 ends, of which 92 are extra, and leaves yellow thinking."""
    operator.ok(NEW_GAME)
    for end in range(1, 101):
        if end > 1:
            operator.ok("end")
        if end > 8:
            operator.ok("tie")
        for team in ["red", "yellow"] * 25:
            operator.ok(f"think {team}")
            operator.ok("advance 0:01")


def largest_game():
    with server("--manual-clock"):
        operator = log_in()
        play_largest_game(operator)
        assert operator.send("think red") == "error game_full"
        assert operator.send("timeout yellow") == "error game_full"
        assert len(read_log(operator)) == 5_000
        assert operator.ok("move 1 yellow")["red"] == "4:05.000"
        assert operator.ok("move 5000 red")["red"] == "4:04.000"
        assert operator.ok("retime 4999 start +0:00.5")["red"] == "4:04.500"
        assert operator.send("retime 5000 start -0:00.001") == "error overlap"
        assert operator.send("insert red 83:18 83:18.5") == "error game_full"
        assert operator.ok("end")["out"] == "none"
        assert operator.send("tie") == "error game_full"

        scoreboard, started = Client(), time.monotonic()
        for _ in range(200):
            scoreboard.ok("status")
        print(f"a status of the largest game takes {(time.monotonic() - started) * 5:.2f} ms")


def first_out_in_largest_game():
    """Both teams run out in the last end, and game time is nearly as long as it can be."""

    def first_out():
        started = time.monotonic()
        heading = operator.ok("log")
        print(f"a log of the largest game takes {(time.monotonic() - started) * 1000:.1f} ms")
        for _ in range(5_000):
            operator.read_line()
        return heading.get("first_out")

    with server("--manual-clock", STET_MEMORY="16M"):
        operator = log_in()
        play_largest_game(operator)
        for line in ["advance 16666660000:00", "throw"]:
            operator.ok(line)
        assert first_out() is None

        # Red's last stretch grows into the room that yellow's gives up.
        for line in ["retime 5000 start +5:00", "retime 4999 stop +5:00"]:
            operator.ok(line)
        assert first_out() == "red"
        for line in ["move 4999 yellow", "move 5000 red"]:
            operator.ok(line)
        assert first_out() == "yellow"

        assert operator.send("clear") == "error game_in_play"
        assert operator.send("abandon") == "ok"
        assert operator.send("status") == "error no_game"


def most_timeouts():
    """Each timeout needs room for the stretch that follows it, so a game holds 4,999."""
    with server("--manual-clock", STET_MEMORY="16M"):
        operator = log_in()
        operator.ok(NEW_GAME.replace(" timeouts=1", " timeouts=4999"))
        operator.ok("think red")
        for _ in range(4_999):
            operator.ok("timeout yellow")
            operator.ok("move timeout red")
            operator.ok("advance 1:00")
        assert operator.send("timeout yellow") == "error game_full"

        # A move needs no room, so it works in a full game.
        full = operator.ok("status")
        assert (full["red_timeouts"], full["yellow_timeouts"]) == ("0", "4999")
        moved = operator.ok("move timeout yellow")
        assert moved == {**full, "red_timeouts": "1", "yellow_timeouts": "4998"}
        assert operator.ok("move timeout red") == full


def longest_log():
    """Inserts 4,999 stretches at the latest times that a game can reach, and then retimes each."""
    minute = 16_666_660_000
    with server("--manual-clock", STET_MEMORY="16M"):
        operator = log_in()
        for line in [NEW_GAME, "advance 16666666666:40", "think red"]:
            operator.ok(line)
        for i in range(4_999):
            operator.ok(f"insert yellow {minute + i}:00 {minute + i + 1}:00")
        assert operator.send("insert red 0:00 0:01") == "error game_full"
        for number in range(2, 5_001):
            game = operator.ok(f"retime {number} stop -0:59.999")
        assert (game["running"], game["stretch"], game["yellow"]) == ("red", "1", "29:55.001")

        log = read_log(operator)
        assert len(log) == 5_000 and log[0]["stop"] == "none"
        assert log[-1]["stop"] == f"{minute + 4_998}:00.001"


unfit_tokens()
tokens_in_names()
shortest_and_longest_tokens()
many_scoreboards()
full_server()
operator_comes_back(limit=688, kept=16, max_files=1_024)
operator_comes_back(limit=24, kept=16, max_files=64)
operator_comes_back(limit=188, kept=16, STET_MEMORY="16M")
turned_away_but_still_connected()
operators_who_disagree()
throw_during_a_flood()
strangers_who_never_read(b"status\n" * 3_000)
strangers_who_never_read((b"status".ljust(1_000) + b"\n") * 40)
largest_game()
first_out_in_largest_game()
most_timeouts()
longest_log()
