#!/usr/bin/env python3
"""Tests --live in the built program, $PROGRAM, with real sockets and a stand-in for a browser."""
import base64
import contextlib
import hashlib
import http.client
import os
import re
import shutil
import signal
import socket
import subprocess
import sys
import tempfile
import time
from pathlib import Path

from harness import PORT, builds, fetch, is_listening, project, run_tests, save, wait_until

# It honors Accept-Encoding, Range and If-None-Match.
SERVER = r"""
import gzip, http.server, os, time
version = open("app").read()

class Handler(http.server.BaseHTTPRequestHandler):
    protocol_version = "HTTP/1.1"

    def do_GET(self):
        _, framing, size = (self.path + "//").split("/")[:3]
        body = b"x" * int(size) if size else f"<p>{version}é</p>".encode()
        status, headers = 200, {"Content-Type": "text/html; charset=utf-8", "Cache-Control": "max-age=600"}
        if "If-None-Match" in self.headers:
            status, body = 304, b""
        elif "Range" in self.headers:
            status, body = 206, body[2:]
        elif "gzip" in self.headers.get("Accept-Encoding", ""):
            headers["Content-Encoding"], body = "gzip", gzip.compress(body)
        if framing == "chunks":
            headers["Transfer-Encoding"] = "chunked"
            pieces = [body[at : at + 1000] for at in range(0, len(body), 1000)] + [b""]
            body = b"".join(b"%x\r\n%s\r\n" % (len(piece), piece) for piece in pieces)
        elif framing not in ("close", "stall"):
            headers["Content-Length"] = len(body)
        self.send_response(status)
        for name, value in headers.items():
            self.send_header(name, value)
        self.end_headers()
        self.wfile.write(body)
        if framing == "stall":
            time.sleep(600)

http.server.ThreadingHTTPServer.request_queue_size = 1024
http.server.ThreadingHTTPServer(("127.0.0.1", int(os.environ["PORT"])), Handler).serve_forever()
"""


def live_project(*options, files={}):
    return project("--live", "--reload-on", "*.css", *options, files={"server.py": SERVER} | files)


def request_page(path="/", headers={}):
    client = http.client.HTTPConnection("127.0.0.1", PORT, timeout=60)
    client.request("GET", path, headers={"Accept": "text/html,*/*;q=0.8"} | headers)
    return client.getresponse()


def without_script(body):
    start = body.rindex(b"<script")
    assert re.fullmatch(rb'<script src="/\.rebuild/[^"]+" async></script>', body[start:]), body[start:]
    return body[:start]


class Tab:
    """Loads a page, and opens the WebSocket that its script would."""

    def __init__(self):
        response = request_page()
        self.status, self.text = response.status, response.read().decode()
        paths = []
        for source, inline in re.findall('<script(?: src="(.*?)" async)?>(.*?)</script>', self.text, re.DOTALL):
            paths.append(re.search(r'"(/\.rebuild/wait.*?)"', fetch(source)[1] if source else inline)[1])
        [self.path] = [path for path in paths if fetch(f"{path}&first")[1] != "stop"]
        self.listen()

    def listen(self):
        key = base64.b64encode(os.urandom(16)).decode()
        self.socket = socket.create_connection(("127.0.0.1", PORT), 60)
        headers = f"Connection: Upgrade\r\nUpgrade: websocket\r\nSec-WebSocket-Key: {key}\r\n"
        self.socket.sendall(f"GET {self.path} HTTP/1.1\r\n{headers}\r\n".encode())
        self.stream = self.socket.makefile("rb")
        assert self.stream.readline().startswith(b"HTTP/1.1 101 ")
        digest = hashlib.sha1(f"{key}258EAFA5-E914-47DA-95CA-C5AB0DC85B11".encode()).digest()
        assert http.client.parse_headers(self.stream)["Sec-WebSocket-Accept"] == base64.b64encode(digest).decode()

    def is_outdated(self):
        return {"reload": True, "wait": False}[fetch(self.path)[1]]

    def is_told_to_reload(self):
        """Waits for the socket to end."""
        with self.socket, self.stream, contextlib.suppress(ConnectionResetError):
            return self.stream.read() == b"\x81\x06reload\x88\x00"
        return False


def reload_all(tabs):
    assert all(tab.is_told_to_reload() for tab in tabs)
    tabs = [Tab() for _ in tabs]
    assert not any(tab.is_outdated() for tab in tabs)
    return tabs


def test_a_page_is_whole_whatever_the_browser_has():
    with live_project():
        for framing in ["length", "chunks", "close"]:
            for headers in [{"Accept-Encoding": "gzip"}, {"Range": "bytes=2-"}, {"If-None-Match": "1"}]:
                response = request_page(f"/{framing}", headers)
                assert response.status == 200 and response.headers.get_all("Cache-Control") == ["no-store"]
                assert without_script(response.read()) == "<p>0é</p>".encode()
            assert without_script(request_page(f"/{framing}/{64 << 20}").read()) == b"x" * (64 << 20)


def test_a_page_with_no_length_is_seen_to_be_cut_off():
    with live_project("--drain", "100ms"):
        response = request_page("/stall")
        assert response.read(10) == "<p>0é</p>".encode()
        save("1")
        try:
            assert False, response.read()
        except ConnectionResetError:
            pass


def test_a_hundred_tabs_follow_saves_errors_and_runs():
    with live_project("--drain", "1h") as process:
        tabs = [Tab() for _ in range(100)]
        for text, status in [("1", 200), ("a mistake", 500), ("2", 200)]:
            save(text)
            tabs = reload_all(tabs)
            assert all(tab.status == status and (status == 500 or f"<p>{text}" in tab.text) for tab in tabs)
        Path("a.css").touch()
        tabs = reload_all(tabs)
        assert builds() == 4
        process.send_signal(signal.SIGINT)
        assert process.wait(5) == -signal.SIGINT
        assert not any(tab.is_told_to_reload() for tab in tabs)
    with live_project():
        for tab in tabs:
            tab.listen()
        reload_all(tabs)


FRONT_END = r"""
import http.client, http.server, os

class Handler(http.server.BaseHTTPRequestHandler):
    def do_GET(self):
        back_end = http.client.HTTPConnection("127.0.0.1", int(os.environ["PORT"]) + 1)
        back_end.request("GET", self.path, headers=dict(self.headers))
        response = back_end.getresponse()
        self.send_response(response.status)
        self.send_header("Content-Type", "text/html")
        self.end_headers()
        self.wfile.write(response.read())

http.server.ThreadingHTTPServer(("127.0.0.1", int(os.environ["PORT"])), Handler).serve_forever()
"""


def test_a_front_end_whose_pages_come_from_a_back_end():
    for build, status in [("printf back > app", 200), ("false", 500)]:
        with tempfile.TemporaryDirectory(dir=".") as folder:
            Path(folder, "server.py").write_text(SERVER)
            command = [os.environ["PROGRAM"], "--port", str(PORT + 2), "--server-port", str(PORT + 3), "--live"]
            command += ["--build", build, "--run", f"'{sys.executable}' server.py", "--build-on", "*.c"]
            with subprocess.Popen(command, cwd=folder) as back_end:
                try:
                    wait_until(lambda: is_listening(PORT + 2))
                    with live_project(files={"server.py": FRONT_END}):
                        tab = Tab()
                        assert tab.status == status and tab.text.count("<script") == 2
                        assert not tab.is_outdated()
                        save("1")
                        reload_all([tab])
                finally:
                    back_end.terminate()


def test_closed_tabs_give_back_their_connections():
    with live_project() as process:
        tab = Tab()
        descriptors = Path(f"/proc/{process.pid}/fd")
        for _ in range(2000):
            tab.stream.close()
            tab.socket.close()
            tab.listen()
        if descriptors.exists():
            assert len(list(descriptors.iterdir())) < 200


def test_a_large_tree_of_stylesheets():
    with live_project(files={f"theme/{n % 500}/{n}.css": "" for n in range(20_000)}):
        tab = Tab()
        shutil.move("theme", "other")
        assert tab.is_told_to_reload() and builds() == 1


run_tests(globals())
