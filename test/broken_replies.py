#!/usr/bin/env python3
# Runs the built program against surveys that mark the end of a reply only by closing the connection,
# which the simulated ones can't do. December has three pages of one record each, and the first replies
# for page 2 go wrong.
import concurrent.futures
import contextlib
import gzip
import json
import os
import pathlib
import random
import socketserver
import subprocess
import threading
import urllib.parse

pathlib.Path("plan.json").write_text(json.dumps({
    "household_sizes": [1],
    "basket": [{"name": "rice", "priced_per": "1 kg", "per_person": "3 kg"}],
    "districts": [{"name": "A", "markets": [{"name": "A"}]}],
}))


def page(survey, number, pages):
    record = {"date": "2026-12-05", "market": "A", "note": ["أرز", True, None, -1.5e30]}
    if survey == "own":
        record |= {"id": str(number), "shop": str(number), "item": "rice", "size": 1, "unit": "kg", "fils": 1000}
        return {"total": pages, "records": [record][:pages], "next": str(number + 1) if number < pages else None}
    record |= {"id": number, "outlet": str(number), "commodity": "rice", "package": "1 kg", "price": "1", "currency": "JOD"}
    return {"count": pages, "pages": pages, "results": [record][:pages]}


def encoded(value):
    return json.dumps(value, ensure_ascii=False).encode()


def reply(body, *headers, status=200):
    return "\r\n".join([f"HTTP/1.1 {status} X", "Connection: close", *headers, "", ""]).encode() + body


# A reply that fails in one of these ways is worth another try.
PASSING = {
    "dropped": lambda body: b"",
    "cut in its headers": lambda body: reply(body)[:25],
    "short of its length": lambda body: reply(body[:20], f"Content-Length: {len(body)}"),
    "cut in a chunk": lambda body: reply(b"ff\r\n" + body[:20], "Transfer-Encoding: chunked"),
    "cut in its gzip": lambda body: reply(gzip.compress(body)[:40], "Content-Encoding: gzip"),
    "cut in a byte order mark": lambda body: reply(b"\xef\xbb"),
    "cut after a byte order mark": lambda body: reply(b"\xef\xbb\xbf\n" + body[:20]),
    "busy": lambda body: reply(b"{", status=503),
    "busy, and cut in its headers": lambda body: reply(b"", status=503)[:25],
    "busy and cut": lambda body: reply(b"{", "Content-Length: 9", status=503),
}

# One that fails in one of these isn't.
LASTING = {
    "html": lambda body: reply(b"<html>", "Content-Length: 6"),
    "html with no length": lambda body: reply(b"<html>"),
    "half a page of its true length": lambda body: reply(body[:20], "Content-Length: 20"),
    "whole, but not a page": lambda body: reply(b"{}"),
    "not UTF-8": lambda body: reply(body.replace("ر".encode(), b"\xd8")),
    "whole, after a byte order mark": lambda body: reply(b"\xef\xbb\xbf" + body),
    "over 16 MB": lambda body: reply(body + b" " * (16 << 20)),
    "not found": lambda body: reply(b"{", status=404),
}


def spoiled(body, way):
    """Takes the name of a way to fail, or the number of bytes after which the connection closes."""
    return reply(body[:way]) if isinstance(way, int) else (PASSING | LASTING)[way](body)


def run(survey, first_replies, keeps_open=False):
    """Returns how often page 2 was asked for, and the result."""
    asked = []

    class Surveys(socketserver.StreamRequestHandler):
        def handle(self):
            with contextlib.suppress(ConnectionError):  # The program hangs up on a call that it gives up.
                while (line := self.rfile.readline()) and self.answer(line.split()[1].decode()):
                    pass

        def answer(self, path):
            """Returns whether the connection stays open."""
            url = urllib.parse.urlsplit(path)
            while self.rfile.readline().strip():
                pass
            query = dict(urllib.parse.parse_qsl(url.query))
            called = url.path.split("/")[1]
            number = int(query.get("cursor") or query.get("page", 1))
            body = encoded(page(called, number, 3 if called == survey and "2026-12" in url.query else 0))
            asked.append(number)
            if number == 2 and asked.count(2) <= len(first_replies):
                self.wfile.write(spoiled(body, first_replies[asked.count(2) - 1]))
                return False
            with_length = b"HTTP/1.1 200 OK\r\nContent-Length: %d\r\n\r\n%s" % (len(body), body)
            self.wfile.write(with_length if keeps_open else reply(body))
            return keeps_open

    with socketserver.ThreadingTCPServer(("127.0.0.1", 0), Surveys) as server:
        threading.Thread(target=server.serve_forever, args=[0.01], daemon=True).start()
        url = f"http://127.0.0.1:{server.server_address[1]}"
        settings = {
            "OWN_SURVEY_URL": f"{url}/own", "OWN_SURVEY_TOKEN": "token",
            "PARTNER_SURVEY_URL": f"{url}/partner", "PARTNER_SURVEY_KEY": "key",
        }
        command = [os.environ["PROGRAM"], "plan.json", "2026-12", "--json"]
        try:
            result = subprocess.run(command, env={**os.environ, **settings}, capture_output=True, timeout=60)
        finally:
            server.shutdown()
    return asked.count(2), result


def check(survey, first_replies, expected_tries, exit_code, keeps_open=False):
    tries, result = run(survey, first_replies, keeps_open)
    where = (survey, first_replies, tries, result.stderr)
    assert (tries, result.returncode) == (expected_tries, exit_code), where
    if exit_code == 0:
        assert json.loads(result.stdout)["districts"][0]["current"]["total_fils"] == [3000], where
    else:
        assert result.stdout == b"" and f"can't read the {survey} survey".encode() in result.stderr, where


# Each case has the first replies for page 2, how often it should be asked for, and the exit code.
cases = [([20] * 3, 4, 0), ([20] * 9, 4, 3), *(([name], 1, 3) for name in LASTING)]
cases += [([name], 2, 0) for name in PASSING]

# A call has four tries in all, whichever ways they fail.
rng = random.Random(0)
for failures in [3, 4] * 8:
    cases.append(([rng.choice([20, rng.choice([*PASSING])]) for _ in range(failures)], 4, 0 if failures < 4 else 3))

# That holds too if the first is lost on a connection that page 1 left open.
cases += [(["dropped"] * 3, 4, 0, True), (["dropped"] * 9, 4, 3, True)]

# A page may be cut after any of its bytes.
runs = [(survey, *case) for survey in ["own", "partner"] for case in cases]
for survey in ["own", "partner"]:
    runs += [(survey, [size], 2, 0) for size in range(len(encoded(page(survey, 2, 3))))]

with concurrent.futures.ThreadPoolExecutor(48) as pool:
    for checked in [pool.submit(check, *each_run) for each_run in runs]:
        checked.result()
