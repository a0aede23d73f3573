"""Serves two made-up surveys on this machine for as long as one command runs.

    python3 demo/surveys.py COMMAND...

They have records for 2026-11 and 2026-12, to go with demo/plan.json.
"""
import collections
import http.server
import json
import os
import random
import subprocess
import sys
import threading
import urllib.parse

# Each item's two names, its usual price in fils for one unit, and the sizes that it's sold in.
ITEMS = [
    ("bread", "Bread (pita)", 400, "kg", [1, 3]),
    ("rice", "Rice (medium grain)", 1250, "kg", [0.9, 1, 5]),
    ("lentils", "Lentils", 1.6, "g", [500, 900]),
    ("oil", "Oil (vegetable)", 1900, "l", [0.75, 1.5, 3]),
    ("eggs", "Eggs", 110, "pieces", [12, 30]),
    ("chicken", "Chicken", 2100, "kg", [1, 1.2]),
    ("soap", "Soap", 3.2, "g", [85, 125]),
    ("cooking gas", "Cooking gas", 560, "kg", [12.5]),
]

# Each market's two names, how many shops it has, and what they don't sell.
MARKETS = [
    ("Irbid Center", "Irbid City", 12, []),
    ("Huwwara", "Huwwara", 9, []),
    ("Ramtha", "Ramtha", 10, []),
    ("Mafraq", "Mafraq", 10, ["cooking gas"]),
    ("Sabha", "Sabha", 8, ["chicken", "soap", "lentils"]),
    ("Ruwaished", "Ruwaished", 7, ["chicken"]),
]


def make_records(seed, items=ITEMS, markets=MARKETS, visit_chance=0.85):
    """Returns the records by survey and month, with gaps, repeat visits and unit mistakes."""
    rng = random.Random(seed)
    records = collections.defaultdict(list)
    for market, partner_market, shop_count, unsold in markets:
        for shop in range(shop_count):
            level = rng.uniform(0.85, 1.2)
            surveys = ["own", "partner"] if shop == 0 else [["own", "partner"][shop % 2]]
            for month, inflation in [("2026-11", 1), ("2026-12", 1.02)]:
                for survey in surveys * rng.choice([1, 1, 1, 2]) * (rng.random() < visit_chance):
                    date = f"{month}-{rng.randint(1, 28):02}"
                    listed = records[survey, month]
                    for item, commodity, usual, unit, sizes in items:
                        if item in unsold:
                            continue
                        size = rng.choice(sizes)
                        fils = round(usual * size * level * inflation * rng.uniform(0.99, 1.01))
                        fils *= rng.choices([1, 0, 10, 1000], [94, 4, 1, 1])[0]
                        if survey == "own":
                            listed.append({
                                "id": f"v{len(listed)}", "date": date, "market": market,
                                "shop": f"{market}-{shop}", "item": item, "size": size, "unit": unit,
                                "fils": fils,
                            })
                        else:
                            listed.append({
                                "id": len(listed), "date": date, "market": partner_market,
                                "outlet": f"P-{market}-{shop}", "commodity": commodity,
                                "package": f"{size} {unit}", "currency": "JOD",
                                "price": f"{fils // 1000}.{fils % 1000:03}" if fils else None,
                            })
    return records


def run(command, records, page_size=100, **options):
    """Runs the command with settings that lead it to these records."""

    class Surveys(http.server.BaseHTTPRequestHandler):
        def do_GET(self):
            url = urllib.parse.urlsplit(self.path)
            query = dict(urllib.parse.parse_qsl(url.query))
            if url.path == "/own/prices" and self.headers["authorization"] == "Bearer demo-token":
                listed = records["own", query["month"]]
                start = int(query.get("cursor", 0))
                end = start + page_size
                following = str(end) if end < len(listed) else None
                self.reply({"total": len(listed), "records": listed[start:end], "next": following})
            elif url.path == "/partner/observations" and self.headers["x-api-key"] == "demo-key":
                listed = records["partner", query["from"][:7]]
                end = int(query["page"]) * page_size
                pages = -(-len(listed) // page_size)
                self.reply({"count": len(listed), "pages": pages, "results": listed[end - page_size:end]})
            else:
                self.send_error(401)

        def reply(self, page):
            body = json.dumps(page).encode()
            self.send_response(200)
            self.send_header("Content-Length", str(len(body)))
            self.end_headers()
            self.wfile.write(body)

        def log_message(self, *_):
            pass

    with http.server.ThreadingHTTPServer(("127.0.0.1", 0), Surveys) as server:
        threading.Thread(target=server.serve_forever, args=[0.01], daemon=True).start()
        url = f"http://127.0.0.1:{server.server_port}"
        settings = {
            "OWN_SURVEY_URL": f"{url}/own", "OWN_SURVEY_TOKEN": "demo-token",
            "PARTNER_SURVEY_URL": f"{url}/partner", "PARTNER_SURVEY_KEY": "demo-key",
        }
        try:
            return subprocess.run(command, env={**os.environ, **settings}, **options)
        finally:
            server.shutdown()


if __name__ == "__main__":
    sys.exit(run(sys.argv[1:], make_records(seed=1)).returncode if sys.argv[1:] else __doc__)
