#!/usr/bin/env python3
# Times the built program, $PROGRAM, on markets with one vacancy that's reposted every week for a
# year, and only has the word "nurse" in its last title. The first argument is how many other
# vacancies there are.
import json
import os
import random
import resource
import sys
import tempfile

sys.dont_write_bytecode = True
from fake_services import Services, date

VACANCIES = int(sys.argv[1]) if len(sys.argv) > 1 else 6000
NURSE = """\
You will lead the night shift in our forty bed dementia wing, giving medication, dressing wounds \
and updating care plans.
You hold AHPRA registration and have two years behind you in residential aged care or a geriatric \
ward.
The roster is four ten hour nights each week, with a handover to the clinical manager at seven."""

rng = random.Random(1)
vocabulary = [f"word{n}" for n in range(5000)]
ads = []
services = Services(int(os.environ["PORT"]), page_size=500)


def paragraphs(count):
    return "\n".join(" ".join(rng.choices(vocabulary, k=40)) for _ in range(count))


def post(title, advertiser, region, day, days_up, text):
    ads.append({
        "source": "board", "id": str(len(ads)), "title": title, "by": advertiser,
        "region": region, "day": day, "last_day": day + days_up, "text": text,
    })


# Each feature gives the steps back through the reposts some other work that they might repeat.
def make_market(features):
    ads.clear()
    stocks = [paragraphs(3) for _ in range(VACANCIES // 40)]
    for n in range(VACANCIES):
        employer, region = f"Employer {n % len(stocks)}", f"Region {n % 40}"
        day, text = rng.randrange(350), paragraphs(7)
        if "stock" in features:
            text = f"{stocks[n % len(stocks)]}\n{paragraphs(4)}"

        first_title = f"K{n}" if {"retitling", "look-alikes"} & features else f"K{n} Nurse"
        first_text = paragraphs(7) if "look-alikes" in features else text
        if "withdrawals" in features and rng.random() < 0.05:
            first_text = None
        post(first_title, employer, region, day, 13, first_text)
        post(f"K{n} Nurse", employer, region, day + 14, 13, text)

    employer = "Employer 0" if features else "Banksia Care"
    for week in range(52):
        text = NURSE
        if "stock" in features and week < 51:
            news = paragraphs(1)  # Another job has it too, so each step back finds more stock.
            text = f"{news}\n{NURSE}"
            post(f"W{week} Nurse", employer, "Dubbo", 0, 13, f"{news}\n{paragraphs(4)}")
            post(f"W{week} Nurse", employer, "Dubbo", 14, 13, ads[-1]["text"])
        post("RN Nurse" if week == 51 else "RN", employer, "Sydney", 7 * week, 6, text)


# Returns the report and the processor time, which a busy machine changes less than the clock's.
# If the answers are saved, the run mustn't ask for any.
def run(*options, is_saved=True):
    year = ["--from", date(0), "--to", date(363), "--rate", "10000000", "--json"]
    before = sum(resource.getrusage(resource.RUSAGE_CHILDREN)[:2])
    printed = services.run([os.environ["PROGRAM"], *year, *options])
    assert not (is_saved and services.asked), options
    return json.loads(printed), sum(resource.getrusage(resource.RUSAGE_CHILDREN)[:2]) - before


# A timing can be unlucky, so this goes by the best of up to three.
def check(name, *options):
    whole, part = [], []
    while len(part) < 3 and (not part or min(part) > 2 * min(whole)):
        whole.append(run(*options)[1])
        report, seconds = run(*options, "--title", "nurse")
        part.append(seconds)

    [last] = [own for own in report["vacancies"] if own["ads"][0]["title"] == "RN Nurse"]
    assert last["status"] == "continuing", name

    timing = f"{name}: {min(part):.2f} s with --title, and {min(whole):.2f} s without"
    print(timing)
    assert min(part) <= 2 * min(whole), timing


for features in [set(), {"stock", "retitling", "withdrawals"}, {"look-alikes", "withdrawals"}]:
    make_market(features)
    services.show(ads)
    with tempfile.TemporaryDirectory() as folder:
        run("--store", folder, is_saved=False)
        for gap in ["30", "7"]:
            check(f"{sorted(features)}, gap {gap}", "--store", folder, "--gap", gap)
