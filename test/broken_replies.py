#!/usr/bin/env python3
# Runs the built program against surveys that mark the end of a reply only by closing the connection,
# which the simulated ones can't do. December has three pages of one record each, and the first replies
# for page 2 go wrong.
import concurrent.futures
import json
import os
import pathlib
import socketserver
import subprocess
import threading
import urllib.parse

pathlib.Path("plan.json").write_text(json.dumps({
    "household_sizes": [1],
    "basket": [{"name": "rice", "priced_per": "1 kg", "per_person": "3 kg"}],
    "districts": [{"name": "A", "markets": [{"name": "A"}]}],
}))


def page(survey, number, pages):
    record = {"date": "2026-12-05", "market": "A"}
    if survey == "own":
        record |= {"id": str(number), "shop": str(number), "item": "rice", "size": 1, "unit": "kg", "fils": 1000}
        return {"total": pages, "records": [record][:pages], "next": str(number + 1) if number < pages else None}
    record |= {"id": number, "outlet": str(number), "commodity": "rice", "package": "1 kg", "price": "1", "currency": "JOD"}
    return {"count": pages, "pages": pages, "results": [record][:pages]}


def reply(body, *headers, status=200):
    return "\r\n".join([f"HTTP/1.1 {status} X", "Connection: close", *headers, "", ""]).encode() + body


def run(survey, first_replies):
    """Takes functions from page 2's JSON to a reply, and returns how often it was asked for, and the result."""
    asked = []

    class Surveys(socketserver.StreamRequestHandler):
        def handle(self):
            url = urllib.parse.urlsplit(self.rfile.readline().split()[1].decode())
            while self.rfile.readline().strip():
                pass
            query = dict(urllib.parse.parse_qsl(url.query))
            called = url.path.split("/")[1]
            number = int(query.get("cursor") or query.get("page", 1))
            body = json.dumps(page(called, number, 3 * (called == survey and "2026-12" in url.query))).encode()
            asked.append(number)
            is_spoiled = number == 2 and asked.count(2) <= len(first_replies)
            self.wfile.write(first_replies[asked.count(2) - 1](body) if is_spoiled else reply(body))

    with socketserver.ThreadingTCPServer(("127.0.0.1", 0), Surveys) as server:
        threading.Thread(target=server.serve_forever, args=[0.01], daemon=True).start()
        url = f"http://127.0.0.1:{server.server_address[1]}"
        settings = {
            "OWN_SURVEY_URL": f"{url}/own", "OWN_SURVEY_TOKEN": "token",
            "PARTNER_SURVEY_URL": f"{url}/partner", "PARTNER_SURVEY_KEY": "key",
        }
        command = [os.environ["PROGRAM"], "plan.json", "2026-12", "--json"]
        try:
            result = subprocess.run(command, env={**os.environ, **settings}, capture_output=True, timeout=60)
        finally:
            server.shutdown()
    return asked.count(2), result


def check(survey, case):
    first_replies, expected_tries, exit_code = case
    tries, result = run(survey, first_replies)
    where = (survey, [spoil.__name__ for spoil in first_replies], tries, result.stderr)
    assert (tries, result.returncode) == (expected_tries, exit_code), where
    if exit_code == 0:
        assert json.loads(result.stdout)["districts"][0]["current"]["total_fils"] == [3000], where
    else:
        assert result.stdout == b"" and f"can't read the {survey} survey".encode() in result.stderr, where


def broken_off(body):
    return reply(body[:20])


def html(_):
    return reply(b"<html>", "Content-Length: 6")


# Each has the first replies for page 2, how often it should be asked for, and the exit code.
cases = [([broken_off] * 3, 4, 0), ([broken_off] * 9, 4, 3), ([html], 1, 3)]

with concurrent.futures.ThreadPoolExecutor(16) as pool:
    for checked in [pool.submit(check, survey, case) for case in cases for survey in ["own", "partner"]]:
        checked.result()
