#!/usr/bin/env python3
"""Tests the built program, $PROGRAM, with more requests than it has file descriptors for."""
import os
import socket
import time
from pathlib import Path

from harness import builds, expect_one_response_each, fetch, park, project, run_tests, save, wait_until


def send_during_a_build(count, seconds):
    """The server takes that long for each request, and can answer them all at once."""
    assert fetch() == (200, "0")
    Path("paused").touch()
    save("1")
    wait_until(lambda: Path("app").read_text() == "1")
    clients = park(count, f"/halves/length/{seconds}")
    os.remove("paused")
    return clients


def expect_the_servers_answers(clients):
    expect_one_response_each(clients, 200, ending=b"one two")


def test_600_requests_with_1024_descriptors():
    with project(setup="ulimit -n 1024"):
        expect_the_servers_answers(send_during_a_build(600, seconds=2))


def test_a_crowd_is_answered_whatever_the_limit_and_whatever_is_already_open():
    for limit, inherited in [(40, 0), (65, 0), (256, 0), (256, 100)]:
        opening = f"for n in $(seq {inherited}); do exec {{spare}}</dev/null; done"
        with project(setup=f"ulimit -n {limit}; {opening}"):
            expect_the_servers_answers(send_during_a_build(limit, seconds=0.4))


def test_a_crowd_leaves_room_to_watch_and_to_rebuild():
    with project(setup="ulimit -n 256"):
        clients = send_during_a_build(256, seconds=1)
        assert clients[0].recv(1, socket.MSG_PEEK)
        time.sleep(0.5)
        os.makedirs("lib/a/b/c/d/e/f")
        Path("lib/a/b/c/d/e/f/g.c").touch()
        save("2")
        expect_the_servers_answers(clients)
        assert fetch() == (200, "2") and builds() == 3


run_tests(globals())
