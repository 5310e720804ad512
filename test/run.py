#!/usr/bin/env python3
"""Runs the built server over real sockets. The test runner sets PROGRAM and PORT."""
import contextlib
import os
import secrets
import socket
import subprocess

PORT = int(os.environ["PORT"])
TOKEN = secrets.token_hex(16)
NEW_GAME = "new ends=8 time=30:00 extra_time=4:30 timeouts=1 extra_timeouts=1 timeout_length=1:00"


@contextlib.contextmanager
def server(*flags):
    command = [os.environ["PROGRAM"], "--listen", f"127.0.0.1:{PORT}", *flags]
    process = subprocess.Popen(command, stdout=subprocess.PIPE, env={"OPERATORS": f"ann:{TOKEN}"})
    try:
        assert process.stdout.readline().startswith(b"listening on")
        yield
        process.terminate()
        assert process.wait(10) == 0
    finally:
        process.kill()


class Client:
    def __init__(self):
        self.stream = socket.create_connection(("127.0.0.1", PORT), timeout=30).makefile("rw")

    def send(self, line):
        print(line, file=self.stream, flush=True)
        return self.read_line()

    def read_line(self):
        return self.stream.readline().rstrip("\n")

    def ok(self, line):
        """Sends a line that has to succeed, and returns the reply's fields."""
        verdict, *fields = self.send(line).split()
        assert verdict == "ok", (line, fields)
        return dict(field.split("=") for field in fields)


def log_in():
    client = Client()
    client.ok(f"login {TOKEN}")
    return client


def many_scoreboards():
    with server():
        game = log_in().ok(NEW_GAME)
        for scoreboard in [Client() for _ in range(200)]:
            assert scoreboard.ok("status") == game


many_scoreboards()
