#!/usr/bin/env python3
# Times the built program, $PROGRAM, on markets with one vacancy that's reposted every week for a
# year, and only has the word "nurse" in its last title. The first argument is how many other
# vacancies there are.
import datetime
import http.server
import json
import os
import random
import resource
import subprocess
import sys
import tempfile
import threading
import urllib.parse

VACANCIES = int(sys.argv[1]) if len(sys.argv) > 1 else 6000
MONDAY = datetime.date(2026, 11, 2)
PAGE_SIZE = 500
NURSE = """\
You will lead the night shift in our forty bed dementia wing, giving medication, dressing wounds \
and updating care plans.
You hold AHPRA registration and have two years behind you in residential aged care or a geriatric \
ward.
The roster is four ten hour nights each week, with a handover to the clinical manager at seven."""

rng = random.Random(1)
vocabulary = [f"word{n}" for n in range(5000)]
ads, asked = [], []


def paragraphs(count):
    return "\n".join(" ".join(rng.choices(vocabulary, k=40)) for _ in range(count))


def date(day):
    return str(MONDAY + datetime.timedelta(days=day))


def post(title, advertiser, region, day, days_up, text):
    listing = {
        "id": str(len(ads)), "title": title, "advertiser": advertiser,
        "location": {"state": "NSW", "region": region},
        "posted": date(day), "closes": date(day + days_up),
    }
    ads.append((listing, text))


# Each feature gives the steps back through the reposts some other work that they might repeat.
def make_market(features):
    ads.clear()
    stocks = [paragraphs(3) for _ in range(VACANCIES // 40)]
    for n in range(VACANCIES):
        employer, region = f"Employer {n % len(stocks)}", f"Region {n % 40}"
        day, text = rng.randrange(350), paragraphs(7)
        if "stock" in features:
            text = f"{stocks[n % len(stocks)]}\n{paragraphs(4)}"

        first_title = f"K{n}" if {"retitling", "look-alikes"} & features else f"K{n} Nurse"
        first_text = paragraphs(7) if "look-alikes" in features else text
        if "withdrawals" in features and rng.random() < 0.05:
            first_text = None
        post(first_title, employer, region, day, 13, first_text)
        post(f"K{n} Nurse", employer, region, day + 14, 13, text)

    employer = "Employer 0" if features else "Banksia Care"
    for week in range(52):
        text = NURSE
        if "stock" in features and week < 51:
            news = paragraphs(1)  # Another job has it too, so each step back finds more stock.
            text = f"{news}\n{NURSE}"
            post(f"W{week} Nurse", employer, "Dubbo", 0, 13, f"{news}\n{paragraphs(4)}")
            post(f"W{week} Nurse", employer, "Dubbo", 14, 13, ads[-1][1])
        post("RN Nurse" if week == 51 else "RN", employer, "Sydney", 7 * week, 6, text)


class Services(http.server.BaseHTTPRequestHandler):
    protocol_version = "HTTP/1.1"
    disable_nagle_algorithm = True

    def do_GET(self):
        url = urllib.parse.urlsplit(self.path)
        kind, _, number = url.path[1:].partition("/")
        if number:
            asked.append(number)
            reply = {"description": ads[int(number)][1]}
        elif kind == "ads":
            end = int(dict(urllib.parse.parse_qsl(url.query))["page"]) * PAGE_SIZE
            page = [listing for listing, _ in ads[end - PAGE_SIZE:end]]
            reply = {"ads": page, "total_pages": -(-len(ads) // PAGE_SIZE), "total_ads": len(ads)}
        else:
            reply = {"listings": []}

        body = json.dumps(reply).encode()
        self.send_response(404 if reply == {"description": None} else 200)
        self.send_header("Content-Length", str(len(body)))
        self.end_headers()
        self.wfile.write(body)

    def log_message(self, *_):
        pass


server = http.server.ThreadingHTTPServer(("127.0.0.1", int(os.environ["PORT"])), Services)
threading.Thread(target=server.serve_forever, daemon=True).start()


# Returns the report and the processor time, which a busy machine changes less than the clock's.
def run(*options):
    url = f"http://127.0.0.1:{server.server_port}"
    settings = {"BOARD_URL": url, "BOARD_TOKEN": "a", "PARTNER_URL": url, "PARTNER_TOKEN": "b"}
    year = ["--from", date(0), "--to", date(363), "--rate", "10000000", "--json"]
    command = [os.environ["PROGRAM"], *year, *options]
    before = sum(resource.getrusage(resource.RUSAGE_CHILDREN)[:2])
    printed = subprocess.check_output(command, env={**os.environ, **settings})
    return json.loads(printed), sum(resource.getrusage(resource.RUSAGE_CHILDREN)[:2]) - before


# A timing can be unlucky, so this goes by the best of up to three.
def check(name, *options):
    asked.clear()
    whole, part = [], []
    while len(part) < 3 and (not part or min(part) > 2 * min(whole)):
        whole.append(run(*options)[1])
        report, seconds = run(*options, "--title", "nurse")
        part.append(seconds)

    [last] = [own for own in report["vacancies"] if own["ads"][0]["title"] == "RN Nurse"]
    assert last["status"] == "continuing" and not asked, name

    timing = f"{name}: {min(part):.2f} s with --title, and {min(whole):.2f} s without"
    print(timing)
    assert min(part) <= 2 * min(whole), timing


for features in [set(), {"stock", "retitling", "withdrawals"}, {"look-alikes", "withdrawals"}]:
    make_market(features)
    with tempfile.TemporaryDirectory() as folder:
        run("--store", folder)
        for gap in ["30", "7"]:
            check(f"{sorted(features)}, gap {gap}", "--store", folder, "--gap", gap)
