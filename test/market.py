#!/usr/bin/env python3
# Runs the built program, $PROGRAM, over real sockets on a made-up market whose true vacancies are
# known, and checks every group and every count. Some of the ads are random words, and the rest are
# in English. Then it does the same for some occupations, and with a store. The first argument is
# about how many vacancies there are in random words.
import json
import os
import random
import re
import sys
import tempfile
import time

sys.dont_write_bytecode = True
import english
from fake_services import Services, date

VACANCIES = int(sys.argv[1]) if len(sys.argv) > 1 else 5000
WEEKS = 8
REGIONS = ["Sydney"] * 5 + ["Newcastle", "Wollongong", "Dubbo"]

rng = random.Random(1)
vocabulary = [f"word{n}" for n in range(5000)]


def paragraphs(count):
    return [" ".join(rng.choices(vocabulary, k=40)) for _ in range(count)]


def edited(paragraph):
    words = paragraph.split()
    words[rng.randrange(len(words))] = rng.choice(vocabulary)
    return " ".join(words)


def closing_line(day):
    return f"Applications close on {date(day + 20)}. Quote reference R{rng.randrange(10**6)}."


employers = [(f"Employer {n}", paragraphs(4)) for n in range(VACANCIES // 20 + 1)]
agencies = [(f"Agency {n}", paragraphs(2)) for n in range(10)]


# Returns one vacancy's ads: the original, any reposts, and any agencies' copies. Every ad is up for
# 21 days, and none ends before the first week.
def make_vacancy():
    employer, duties = rng.choice(employers), paragraphs(4)
    facts = {
        "title": f"Field{rng.randrange(30)} Role{int(rng.expovariate(0.2))}",
        "teaser": " ".join(duties[0].split()[:20]),
        "region": rng.choice(REGIONS),
        "suburb": f"Suburb {rng.randrange(20)}",
        "pay": {"min": rng.randrange(60, 150) * 1000, "per": "year"},
    }
    days = [rng.randrange(-20, 7 * WEEKS)]
    while rng.random() < 0.4:
        days.append(days[-1] + 20 + rng.randint(0, 30))

    def ad(source, advertiser, day, **changes):
        closing = closing_line(day)
        text = "\n".join(advertiser[1] + [edited(paragraph) for paragraph in duties] + [closing])
        return {**facts, **changes, "source": source, "by": advertiser[0], "day": day, "text": text}

    ads = [ad("board", employer, day) for day in days]
    while rng.random() < 0.4:
        ads.append(ad("partner", rng.choice(agencies), days[0] + 3, suburb=None, pay=None))
    return [ad for ad in ads if ad["day"] < 7 * WEEKS]


# Returns an employer's ad and its plain repost, which may be one paragraph. An agency advertises the
# job twice too, under different openings, so the duties look like its stock and its ads stay apart.
def make_plain_repost():
    (employer, stock), duties = rng.choice(employers), paragraphs(2)
    facts = {"title": f"Job{rng.randrange(30)}", "teaser": "", "region": rng.choice(REGIONS)}
    start, separator = rng.randrange(-20, 7 * WEEKS - 25), rng.choice([".\n", ". "])

    def ad(source, advertiser, day, opening):
        text = separator.join(opening + duties + [f"Applications close on {date(day + 20)}."])
        where = {"source": source, "by": advertiser, "suburb": None, "pay": None}
        return {**facts, **where, "day": day, "text": text}

    days, (agency, _) = [start, start + 25], rng.choice(agencies)
    copies = [[ad("partner", agency, day, paragraphs(1))] for day in days]
    return [[ad("board", employer, day, stock) for day in days]] + copies


def english_advertisers(kind, count):
    return [(f"{kind} {n}", english.stock_sections(rng, f"{kind} {n}")) for n in range(count)]


businesses = english_advertisers("Business", VACANCIES // 100 + 1)
recruiters = english_advertisers("Recruiter", VACANCIES // 500 + 1)


def english_place():
    return {"region": rng.choice(REGIONS), "suburb": f"Suburb {rng.randrange(20)}", "pay": None}


# Returns one vacancy's ads in English. A repost or a copy is edited and laid out afresh, and it has
# either a like title and a new teaser, or any title and the same teaser.
def make_english_vacancy():
    trade, business, place = rng.choice(english.TRADES), rng.choice(businesses), english_place()
    job = english.job_sections(rng, trade)

    def ad(source, advertiser, day, name, teaser, **changes):
        title = rng.choice(["{}", "{}", "Senior {}", "URGENT: {} - Full Time"]).format(name)
        sections = advertiser[1][:1] + english.edited(rng, job) + advertiser[1][1:]
        sections.insert(rng.randrange(len(sections) + 1), (closing_line(day), []))
        text = english.laid_out(rng, sections)
        named = {"name": name, "title": title, "teaser": teaser, "by": advertiser[0]}
        return {**place, **named, **changes, "source": source, "day": day, "text": text}

    def retitled(earlier):
        if rng.random() < 0.5:
            return earlier["name"], english.duty(rng, trade)
        return rng.choice(trade.titles), earlier["teaser"]

    start = rng.randrange(-20, 7 * WEEKS)
    ads = [ad("board", business, start, rng.choice(trade.titles), english.duty(rng, trade))]
    while rng.random() < 0.5:
        day = ads[-1]["day"] + 20 + rng.randint(0, 30)
        ads.append(ad("board", business, day, *retitled(ads[-1])))
    while rng.random() < 0.3:
        ads.append(ad("partner", rng.choice(recruiters), start + 3, *retitled(ads[0]), suburb=None))
    return [ad for ad in ads if ad["day"] < 7 * WEEKS]


# Returns a small employer's ads, each a vacancy of its own. Two are likely duplicates that are
# nothing but its stock, and only the other two show it, with their lines broken in other places.
def make_small_employer(name):
    stock, start = english.stock_sections(rng, name), rng.randrange(-20, 7 * WEEKS)
    facts = {**english_place(), "source": "board", "by": name, "teaser": "", "day": start}
    trades = rng.sample(english.TRADES, 2)
    jobs = [(trade.titles[0], english.job_sections(rng, trade)) for trade in trades]
    jobs += [("Night Cleaner", []), (rng.choice(["Night Cleaner", "Night Cleaner Supervisor"]), [])]
    texts = [(title, english.laid_out(rng, stock + job)) for title, job in jobs]
    return [[{**facts, "title": title, "text": text}] for title, text in texts]


vacancies = [make_vacancy() for _ in range(VACANCIES)]
vacancies += [vacancy for _ in range(VACANCIES // 20) for vacancy in make_plain_repost()]
vacancies += [make_english_vacancy() for _ in range(VACANCIES // 5)]
vacancies += [own for n in range(VACANCIES // 100) for own in make_small_employer(f"Shop {n}")]
ads = [ad for vacancy in vacancies for ad in vacancy]
for number, ad in enumerate(ads):
    ad.update(id=str(number), last_day=ad["day"] + 20)

services = Services(int(os.environ["PORT"]))
services.show(ads)
asked = services.asked
command = [os.environ["PROGRAM"], "--from", date(0), "--to", date(7 * WEEKS - 1)]
command += ["--rate", "10000000", "--json"]


def run(*options):
    return services.run([*command, *options])


def expected_week(start, is_shown=lambda ad: True):
    def count_up(some_ads):
        return sum(start - 20 <= ad["day"] < start + 7 and is_shown(ad) for ad in some_ads)

    return {
        "week_of": date(start),
        "new": sum(start <= own[0]["day"] < start + 7 and count_up(own) > 0 for own in vacancies),
        "continuing": sum(own[0]["day"] < start and count_up(own) > 0 for own in vacancies),
        "ads": count_up(ads),
    }


output = run()
report = json.loads(output)
found = sorted(sorted(ad["id"] for ad in vacancy["ads"]) for vacancy in report["vacancies"])
expected = sorted(sorted(ad["id"] for ad in own) for own in vacancies)
wrong = [[ads[int(id)] for id in own] for own in set(map(tuple, found)) - set(map(tuple, expected))]
assert found == expected, f"{len(wrong)} vacancies are wrong, such as {wrong[:1]}"
assert report["weeks"] == [expected_week(7 * week) for week in range(WEEKS)], report["weeks"]
assert report["unread_likely_duplicates"] == report["ads_with_unchecked_stock"] == 0

shuffled = rng.sample(ads, len(ads))
services.show(shuffled)
assert run() == output, "the order of the pages changed the report"

# A repost may gain or lose "Senior", but it keeps its field.
for word in ["field7", "senior"]:
    def has_word(ad):
        return word in re.findall(r"\w+", ad["title"].lower())

    part = json.loads(run("--title", word))
    shown = sorted(sorted(ad["id"] for ad in vacancy["ads"]) for vacancy in part["vacancies"])
    true_parts = [sorted(ad["id"] for ad in own if has_word(ad)) for own in vacancies]
    assert shown == sorted(filter(None, true_parts)), f"the vacancies for {word} are wrong"
    assert part["weeks"] == [expected_week(7 * week, has_word) for week in range(WEEKS)], word
    assert part["unread_likely_duplicates"] == part["ads_with_unchecked_stock"] == 0
    assert len(asked) < len(ads) // 5, f"{word} took {len(asked)} requests"

with tempfile.TemporaryDirectory() as folder:
    store = ["--store", os.path.join(folder, "new", "store")]
    killed = services.launch([*command, *store, "--read-ahead"])
    while len(asked) < len(ads) // 4 and killed.poll() is None:
        time.sleep(0.001)
    killed.kill()
    assert killed.wait() == -9
    asked_before = set(asked)

    assert run(*store, "--read-ahead") == output, "a store changed the report"
    assert len(asked_before & set(asked)) <= 100, "a kill lost too many answers"
    assert len(asked_before | set(asked)) == len(ads), "some ads weren't read ahead"

    # Every vacancy's first ad is taken down.
    originals = {own[0]["id"] for own in vacancies}
    services.show([ad for ad in shuffled if ad["id"] not in originals])
    later = json.loads(run(*store, "--max-details", "0"))
    assert not asked and later["weeks"] == report["weeks"], "delisting changed the counts"
    groups = [vacancy["ads"] for vacancy in later["vacancies"]]
    assert sorted(sorted(ad["id"] for ad in own) for own in groups) == expected
    assert {ad["id"] for own in groups for ad in own if ad["delisted"]} == originals
