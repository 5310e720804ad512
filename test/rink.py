"""What the scripts share. The test runner sets PROGRAM and PORT."""
import contextlib
import os
import resource
import secrets
import socket
import subprocess

PORT = int(os.environ["PORT"])
TOKEN = secrets.token_hex(16)
NEW_GAME = "new ends=8 time=30:00 extra_time=4:30 timeouts=1 extra_timeouts=1 timeout_length=1:00"


@contextlib.contextmanager
def server(*flags, max_files=None, **settings):
    def limit_files():
        if max_files:
            resource.setrlimit(resource.RLIMIT_NOFILE, (max_files, max_files))

    command = [os.environ["PROGRAM"], "--listen", f"127.0.0.1:{PORT}", *flags]
    env = {"OPERATORS": f"ann:{TOKEN}", **settings}
    process = subprocess.Popen(command, stdout=subprocess.PIPE, env=env, preexec_fn=limit_files)
    try:
        assert process.stdout.readline().startswith(b"listening on")
        yield
        process.terminate()
        assert process.wait(10) == 0
    finally:
        process.kill()


class Client:
    def __init__(self):
        self.stream = socket.create_connection(("127.0.0.1", PORT), timeout=30).makefile("rw")

    def write(self, line):
        print(line, file=self.stream, flush=True)

    def send(self, line):
        self.write(line)
        return self.read_line()

    def read_line(self):
        return self.stream.readline().rstrip("\n")

    def ok(self, line):
        """Sends a line that has to succeed, and returns the reply's fields."""
        verdict, *fields = self.send(line).split()
        assert verdict == "ok", (line, fields)
        return dict(field.split("=") for field in fields)


def log_in():
    client = Client()
    client.ok(f"login {TOKEN}")
    return client


def millis(text):
    minutes, seconds = text.split(":")
    return int(minutes) * 60_000 + int(seconds.replace(".", ""))


def read_log(operator):
    count = int(operator.ok("log")["stretches"])
    return [dict(field.split("=") for field in operator.read_line().split()) for _ in range(count)]


def fill_with_scoreboards():
    scoreboards = []
    while (client := Client()).send("status") != "error server_full":
        scoreboards.append(client)
    assert client.read_line() == ""
    return scoreboards


_, most_files = resource.getrlimit(resource.RLIMIT_NOFILE)
resource.setrlimit(resource.RLIMIT_NOFILE, (most_files, most_files))
