#!/usr/bin/env python3
"""Runs the built program against a real collector, with real files, signals and large inputs."""
import gzip
import itertools
import json
import os
import random
import shutil
import subprocess
import threading
import time
from http.server import BaseHTTPRequestHandler, ThreadingHTTPServer

records = []
batches_left = [float("inf")]


class Collector(BaseHTTPRequestHandler):
    protocol_version = "HTTP/1.1"

    def do_POST(self):
        size = int(self.headers["content-length"])
        body = self.rfile.read(size)
        if len(body) < size:
            return  # The shipper was killed as it sent this.
        is_allowed = self.path == "/logs" and self.headers["authorization"] == "Bearer sesame"
        is_allowed = is_allowed and batches_left[0] > 0
        if is_allowed:
            batches_left[0] -= 1
            records.extend(json.loads(body)["entries"])
        self.send_response(204 if is_allowed else 401)
        self.send_header("content-length", "0")
        self.end_headers()

    def log_message(self, *_):
        pass


def start(name, *options, stderr=None, omit=None):
    source = {"name": name, "folder": "logs", "file": name}
    if omit:
        source["rules"] = {"omit": omit}
    with open(f"{name}.json", "w") as config:
        json.dump({"private_fields": ["password", "token"], "sources": [source]}, config)
    command = [os.environ["PROGRAM"], f"{name}.json", "--state", f"{name}.state", *options]
    command += ["--collector", f"http://127.0.0.1:{server.server_port}/logs"]
    return subprocess.Popen(command, env={**os.environ, "COLLECTOR_TOKEN": "sesame"}, stderr=stderr)


def exit_code(process):
    try:
        return process.wait(120)
    finally:
        process.kill()


def append(name, text):
    with open(f"logs/{name}", "a") as log:
        log.write(text)


def gzip_in_place(name):
    with open(f"logs/{name}", "rb") as plain, gzip.open(f"logs/{name}.gz", "wb") as packed:
        packed.write(plain.read())
    time_ns = os.stat(f"logs/{name}").st_mtime_ns
    os.utime(f"logs/{name}.gz", ns=(time_ns, time_ns))
    os.remove(f"logs/{name}")


def spans(name):
    return [(r["text"], r["start"], r["end"]) for r in records if r["source"] == name]


def entries(name):
    """Puts a source's entries back together. A record replaces any that it was sent again for."""
    kept = []
    for record in records:
        if record["source"] == name:
            assert "Z" not in record["text"], "a private value was shipped"
            while kept and kept[-1]["start"] >= record["start"]:
                kept.pop()
            kept.append(record)
    texts = []
    for record in kept:
        if record["continued"]:
            texts[-1] += record["text"]
        else:
            texts += [record["text"]] * record["count"]
    return texts


def test_kills_and_rotations():
    rng = random.Random(1)
    errors = [f'Error {n} password="ZZ\n ZZ"' + "\n at f" * (n % 50) for n in range(600)]
    text = "".join(error + "\n" for error in errors)
    at = 0
    for turn in range(6):
        process = start("live")
        try:
            for _ in range(100):
                size = rng.randint(1, 300)
                append("live", text[at : at + size])
                at += size
                time.sleep(0.02)
            deadline = time.monotonic() + 60
            while not os.path.exists("live.state/positions.json"):
                assert time.monotonic() < deadline, "no position was saved"
                time.sleep(0.1)
            os.rename("logs/live", f"logs/live-{turn}")
            if turn % 3:
                gzip_in_place(f"live-{turn}")
        finally:
            signal = 9 if turn % 2 else 15
            process.send_signal(signal)
        assert exit_code(process) == -signal
    append("live", text[at:])
    assert exit_code(start("live", "--once")) == 0
    assert entries("live") == [error.replace("ZZ\n ZZ", "***") for error in errors]


def test_damaged_files():
    def write(name, text, seconds):
        append(name, text)
        os.utime(f"logs/{name}", (seconds, seconds))

    write("packed", "first\n", 100)
    assert exit_code(start("packed", "--once")) == 0
    os.remove("logs/packed")
    write("packed.0.gz", "the first file", 100)
    missed = [f"packed.{n}.gz" for n in range(1, 2000)]
    for name in missed:
        write(name, "never read", 200)
    os.symlink("../packed.json", "logs/packed.2000.gz")  # It leads out of the folder.
    append("packed", "last\n")
    with open("packed.err", "w+") as stderr:
        assert exit_code(start("packed", "--once", stderr=stderr)) == 0
        stderr.seek(0)
        named = [line.split()[4].rstrip(",") for line in stderr]
    assert named == sorted(missed + ["packed.2000.gz"])
    assert entries("packed") == ["first", "last"]


def test_many_rotated_files():
    append("backlog", "")
    assert exit_code(start("backlog", "--once")) == 0
    lines = [f"file {n}" for n in range(1000)]
    for n, line in enumerate(lines):
        append("backlog", line + "\n")
        os.rename("logs/backlog", f"logs/backlog.{1000 - n}")
        if n % 3:
            gzip_in_place(f"backlog.{1000 - n}")
    assert exit_code(start("backlog", "--once")) == 0
    assert entries("backlog") == lines


def test_restart_in_gzipped_file():
    append("resumed", "one\n")
    assert exit_code(start("resumed", "--once")) == 0
    numbers = [str(n) for n in range(1, 200_001)]
    append("resumed", "\n".join(numbers) + "\n")
    os.rename("logs/resumed", "logs/resumed.1")
    gzip_in_place("resumed.1")
    append("resumed", "end\n")
    batches_left[0] = 10
    assert exit_code(start("resumed", "--once", stderr=subprocess.DEVNULL)) == 1
    assert len(spans("resumed")) == 5001

    os.rename("logs/resumed.1.gz", "logs/resumed.2.gz")
    batches_left[0] = float("inf")
    assert exit_code(start("resumed", "--once")) == 0
    shipped = spans("resumed")
    assert [text for text, _, _ in shipped] == ["one", *numbers, "end"]
    assert shipped[5001] == ("5001", 23_897, 23_902)
    assert shipped[-1] == ("end", 1_288_899, 1_288_903)


def test_gigabyte_in_gzipped_file():
    append("huge", "")
    assert exit_code(start("huge", "--once")) == 0
    with open("logs/huge.1.gz", "wb") as log:
        log.write(gzip.compress(bytes(100_000_000), 1) * 10 + gzip.compress(b"one\n"))
    assert exit_code(start("huge", "--once")) == 0
    assert spans("huge") == [("one", 1_000_000_000, 1_000_000_004)]


def test_padding():
    with open("logs/sparse", "wb") as log:
        log.seek(100_000_000)
        log.write(b"one\n")
    assert exit_code(start("sparse", "--once")) == 0
    assert spans("sparse") == [("one", 100_000_000, 100_000_004)]


def test_truncation_in_mid_line():
    with open("logs/torn", "wb", buffering=0) as service:
        service.seek(100_000_000)
        service.write(b"login pass")
        assert exit_code(start("torn", "--once")) == 0
        shutil.copy("logs/torn", "logs/torn.1")
        os.truncate("logs/torn", 0)
        service.write(b"word=ZZ ok\n")
    assert exit_code(start("torn", "--once")) == 0
    assert spans("torn")[1:] == [("word=*** ok", 200_000_020, 200_000_031)]


def test_large(name, lines, expected, omit=None):
    append(name, "".join(line + "\n" for line in lines))
    assert exit_code(start(name, "--once", omit=omit)) == 0
    assert entries(name) == expected, name


os.mkdir("logs")
server = ThreadingHTTPServer(("127.0.0.1", 0), Collector)
threading.Thread(target=server.serve_forever, daemon=True).start()

test_kills_and_rotations()
test_damaged_files()
test_many_rotated_files()
test_restart_in_gzipped_file()
test_gigabyte_in_gzipped_file()
test_padding()
test_truncation_in_mid_line()
many = [f"request {n} token=ZZ done\n  at handler" for n in range(200_000)]
test_large("many", many, [entry.replace("ZZ", "***") for entry in many])
test_large("same", ["again"] * 1_000_000, ["again"] * 1_000_000)
test_large("long", ["x" * 10**7 + " token=" + "Z" * 10**7 + " y"], ["x" * 10**7 + " token=*** y"])
test_large("nested", ["token={'Z " * 100_000], ["token=***"])
test_large("typed", ["token=T(" + "b'Z ', [Z]\n " * 500_000 + ") y"], ["token=*** y"])
test_large("nested_typed", ["token=T{'Z token: b'Z " * 100_000], ["token=***"])
brackets = itertools.product("([{", repeat=10)
test_large("all_open", ["".join(f"token={''.join(kinds)}\\'" for kinds in brackets)], ["token=***"])
test_large("key", ["token='Z'" + " +\n 'Z'" * 500_000], ["token='***'" + " +\n '***'" * 500_000])
test_large("carried", ["token=Z" + "\\\n Z" * 500_000 + " y"], ["token=***" + "\n ***" * 500_000 + " y"])
noise = ["DEBUG", " lib"]
test_large("debug", ["again\nDEBUG token=Z\n detail"] * 500_000, ["again"] * 500_000, noise)
test_large("long_debug", ["DEBUG " + "x" * 10**7 + "\n y" * 10**6, "z"], ["z"], noise)
test_large("frames", ["a" + "\n lib" * 10**6 + " token='Z\n Z' b"], ["a***' b"], noise)
assert spans("frames") == [("a***' b", 0, os.path.getsize("logs/frames"))]
