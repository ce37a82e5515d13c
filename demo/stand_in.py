#!/usr/bin/env python3
# Runs a command against a stand-in for the board and the partner, which lists five made-up ads.
import argparse
import datetime
import os
import sys

sys.dont_write_bytecode = True
sys.path.insert(0, os.path.join(os.path.dirname(os.path.abspath(__file__)), "..", "test"))
from fake_services import MONDAY, Services

BAKING = """\
You will shape and bake sourdough loaves from four each morning in our wood fired ovens.
Bring a trade certificate and at least two years spent working with long fermented doughs.
"""
NURSING = """\
You will lead the night shift in our forty bed dementia wing, giving medication and dressing wounds.
You hold AHPRA registration and have two years behind you in residential aged care.
"""
DRIVING = "Deliver chilled stock to cafes around the inner west, starting before dawn on weekdays."


# It's up for a week. Day 0 is Monday 2 November 2026.
def ad(source, id, advertiser, title, day, text):
    return {
        "source": source, "id": id, "by": advertiser, "title": title, "region": "Sydney",
        "day": day, "last_day": day + 6, "text": text,
    }


ADS = [
    ad("board", "b1", "Acme", "Baker", 0, BAKING),
    ad("partner", "p1", "Hunt", "Artisan Baker", 2, f"Our client has a busy shop.\n{BAKING}"),
    ad("board", "b2", "Banksia", "Registered Nurse", 0, f"{NURSING}Closes 8 November."),
    ad("board", "b3", "Banksia", "Registered Nurse", 9, f"{NURSING}Closes 17 November."),
    ad("board", "b4", "Coastal", "Driver", 7, DRIVING),
]

parser = argparse.ArgumentParser(description="Runs a command against a stand-in for both services.")
parser.add_argument(
    "--today", type=datetime.date.fromisoformat, metavar="DATE",
    help="list only the ads that are up on this day, as if the others had been taken down",
)
parser.add_argument("command", nargs=argparse.REMAINDER, help="the program and its options")
options = parser.parse_args()
if not options.command:
    parser.error("name a command, such as tmp/main --from 2026-11-02 --to 2026-11-15")

services = Services()
if options.today:
    today = (options.today - MONDAY).days
    services.show([each for each in ADS if each["day"] <= today <= each["last_day"]])
else:
    services.show(ADS)

sys.exit(services.launch(options.command).wait())
