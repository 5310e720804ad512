#!/usr/bin/env python3
"""Which tokens the built server starts with."""
import json
import os
import re
import secrets
import subprocess

from rink import PORT, TOKEN, Client, server


def refusal_to_start(operators):
    command = [os.environ["PROGRAM"], "--listen", f"127.0.0.1:{PORT}"]
    env = {"OPERATORS": operators}
    result = subprocess.run(command, env=env, capture_output=True, text=True, timeout=10)
    assert (result.returncode, result.stdout) == (2, ""), result
    return result.stderr


def unfit_tokens():
    short, phrase, long = "z" * 15, "correct horse battery staple", "z" * 1_019
    for pairs in [f"ann:{short}", f"ann:{TOKEN},cyd:1234", f"ann:{phrase}", f"ann:{long}"]:
        message = refusal_to_start(pairs)
        assert "one word of 16 to 1,018 bytes" in message, message
        assert not any(part in message for part in re.split("[:,]", pairs)), message


def tokens_in_names():
    other = secrets.token_hex(16)
    as_json = json.dumps({TOKEN: "ann", other: f"x{TOKEN}y"})
    for operators in [f"{TOKEN}:{TOKEN}", f"ann:{TOKEN},x{TOKEN}y:{other}", as_json]:
        message = refusal_to_start(operators)
        assert "no name may contain a token" in message, message
        assert not any(part in message for part in [TOKEN, other, "ann"]), message


def shortest_and_longest_tokens():
    for token in ["z" * 16, "z" * 1_018]:
        with server(OPERATORS=f"ann:{token}"):
            assert Client().send(f"login {token}") == "ok"


unfit_tokens()
tokens_in_names()
shortest_and_longest_tokens()
