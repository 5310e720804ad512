#!/usr/bin/env python3
"""Strangers flood the built server with lines while an operator keeps time."""
import contextlib
import socket
import time

from rink import NEW_GAME, PORT, log_in, millis, server


def play_a_game(operator):
    """Leaves the clocks at rest after 160 stretches, as late in a real game."""
    operator.ok(NEW_GAME)
    for team in ["red", "yellow"] * 80:
        operator.ok(f"think {team}")
    return operator.ok("throw")


@contextlib.contextmanager
def connect_strangers(count):
    """Each has had one reply. Their windows are small, so the rest back up in the server."""
    strangers = [socket.socket() for _ in range(count)]
    for stranger in strangers:
        stranger.settimeout(30)
        stranger.setsockopt(socket.SOL_SOCKET, socket.SO_RCVBUF, 2_048)
        stranger.setsockopt(socket.IPPROTO_TCP, socket.TCP_MAXSEG, 536)
        stranger.connect(("127.0.0.1", PORT))
        stranger.sendall(b"status\n")
        assert stranger.recv(1_024).startswith(b"ok ")
    yield strangers
    for stranger in strangers:
        stranger.close()


def throw_during_a_flood():
    """The clock has to stop when the operator says, however many lines strangers have sent."""
    with server():
        operator = log_in()
        before = play_a_game(operator)
        with connect_strangers(3_000) as strangers:
            think_sent = time.monotonic()
            operator.ok("think red")
            for stranger in strangers:
                stranger.sendall(b"status\n" * 1_000)
            thought = (time.monotonic() - think_sent) * 1000
            charged = millis(before["red"]) - millis(operator.ok("throw")["red"])

        # The second allows for a slow machine.
        assert charged < thought + 1_000, f"red thought for {thought:.0f} ms, and paid {charged}"


def strangers_who_never_read(lines):
    """As many as the server has places for mustn't use up its memory, and get anyone cut off."""
    with server(STET_MEMORY="16M"):
        operator = log_in()
        play_a_game(operator)
        with connect_strangers(188) as strangers:
            for stranger in strangers:
                stranger.sendall(lines)
                operator.ok("think red")
                time.sleep(0.005)
                operator.ok("throw")
            assert not any(s.getsockopt(socket.SOL_SOCKET, socket.SO_ERROR) for s in strangers)


throw_during_a_flood()
strangers_who_never_read(b"status\n" * 3_000)
strangers_who_never_read((b"status".ljust(1_000) + b"\n") * 40)
