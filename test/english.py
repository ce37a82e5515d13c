# Writes job ads in English for market.py. Unlike random words, they have what makes real ads hard:
# different jobs share a vocabulary and set phrases, employers borrow each other's boilerplate, and
# a heading may be a line of its own or run into its paragraph.
from collections import namedtuple

# A trade's titles have no word in common, so only its teaser can make a retitled repost likely.
Trade = namedtuple("Trade", "titles verbs kinds things")


def options(text):
    return text.split(", ")


TRADES = [
    Trade(*map(options, lists))
    for lists in [
        (
            "Registered Nurse, Clinical Coordinator, RN",
            "assess, monitor, review, chart, check, record, update, discuss, audit, "
            "plan, sign, explain",
            "wound, dementia, palliative, falls, diabetes, pain, mobility, discharge, respite, "
            "nutrition, allergy, infection, continence, sleep",
            "plans, charts, notes, referrals, risks, treatments, assessments, results, rounds, "
            "handovers, orders, goals",
        ),
        (
            "Cook, Chef de Partie, Kitchen All-Rounder",
            "prepare, cook, plate, portion, season, label, chill, garnish, cost, taste, "
            "bake, serve",
            "vegan, seasonal, halal, breakfast, banquet, seafood, pureed, takeaway, Italian, Thai, "
            "festive, buffet, picnic, dinner",
            "meals, sauces, salads, desserts, soups, platters, pastries, roasts, "
            "specials, curries, "
            "sandwiches, entrees",
        ),
        (
            "Delivery Driver, Courier, Transport Operator",
            "load, deliver, collect, scan, secure, weigh, sort, unload, track, stack, wrap, return",
            "chilled, fragile, bulky, interstate, overnight, retail, hazardous, frozen, express, "
            "pharmacy, wholesale, airport, rural, oversize",
            "pallets, parcels, cartons, freight, crates, consignments, drums, trolleys, cages, "
            "shipments, satchels, containers",
        ),
        (
            "Accounts Officer, Bookkeeper, Finance Assistant",
            "reconcile, process, approve, enter, chase, file, verify, lodge, code, "
            "match, post, query",
            "supplier, payroll, overdue, quarterly, foreign, travel, project, tax, "
            "rental, freight, "
            "insurance, grant, utility, leasing",
            "invoices, payments, statements, claims, journals, receipts, budgets, "
            "refunds, ledgers, "
            "accruals, deposits, forecasts",
        ),
        (
            "Electrician, Electrical Fitter, Maintenance Technician",
            "install, test, repair, replace, inspect, commission, isolate, upgrade, wire, tag, "
            "service, calibrate",
            "solar, emergency, industrial, outdoor, faulty, domestic, backup, rooftop, "
            "underground, "
            "portable, ageing, automated, marine, modular",
            "switchboards, motors, lighting, cables, meters, pumps, alarms, inverters, sensors, "
            "generators, conveyors, chargers",
        ),
    ]
]

WORDS = {
    "how": options(
        "daily, safely, promptly, accurately, weekly, carefully, independently, efficiently, "
        "onsite, overnight, calmly, thoroughly"
    ),
    "who": options(
        "supervisors, clients, families, apprentices, contractors, managers, auditors, trainees, "
        "customers, volunteers, inspectors, colleagues"
    ),
    "quality": options("friendly, growing, trusted, proud, busy, respected, diverse, supportive"),
    "perk": options(
        "Free parking, Salary packaging, Paid parental leave, Flexible hours, Staff discounts, "
        "Ongoing training, Uniform provided, Birthday leave"
    ),
}

DUTIES = [
    "You will {verb} {kind} {thing} {how} and {verb} {kind} {thing} with {who}.",
    "Help {who} {verb} {kind} {thing}, then {verb} {kind} {thing} {how}.",
    "Most days you {verb} {kind} {thing} while {who} {verb} {kind} {thing}.",
    "Be ready to {verb} {kind} {thing} {how} when {who} {verb} {kind} {thing}.",
    "Know how to {verb} {kind} {thing}, {verb} {kind} {thing} and brief {who} {how}.",
]

SET_PHRASES = [
    "Previous experience in a similar role is highly regarded.",
    "You have excellent written and verbal communication skills.",
    "You must have full working rights in Australia.",
    "No two days are the same.",
]

ABOUT = [
    "{name} is a {quality} business that has served {quality} communities since {year}.",
    "Since {year}, {name} has built a {quality} and {quality} team across the state.",
    "We are an equal opportunity employer, and welcome people of all backgrounds.",
    "Aboriginal and Torres Strait Islander people are encouraged to apply.",
    "Our {who} tell us that {name} is a {quality} place to build a career.",
]


# Returns the template with each slot filled in. A slot that comes twice is drawn twice.
def fill(rng, template, **choices):
    first, *rest = template.split("{")
    for slot, text in (part.split("}") for part in rest):
        first += rng.choice({**WORDS, **choices}[slot]) + text
    return first


def duty(rng, trade):
    return fill(rng, rng.choice(DUTIES), verb=trade.verbs, kind=trade.kinds, thing=trade.things)


# A section is a heading and its lines.
def job_sections(rng, trade):
    def paragraph():
        return " ".join(duty(rng, trade) for _ in range(3))

    return [
        ("About the role", [paragraph(), paragraph()]),
        ("About you", [f"{paragraph()} {rng.choice(SET_PHRASES)}", rng.choice(SET_PHRASES)]),
    ]


def stock_sections(rng, name):
    years = ["1952", "1987", "2004"]
    about = [fill(rng, line, name=[name], year=years) for line in rng.sample(ABOUT, 3)]
    address = name.lower().replace(" ", "")
    return [
        ("About us", about),
        ("What we offer", rng.sample(WORDS["perk"], 3)),
        ("How to apply", [f"Email your resume to jobs@{address}.example today."]),
    ]


# Returns the sections with a word changed in each long line.
def edited(rng, sections):
    def edit(line):
        words = line.split()
        words[rng.randrange(len(words))] = rng.choice(WORDS["how"])
        return " ".join(words) if len(words) > 20 else line

    return [(heading, [edit(line) for line in lines]) for heading, lines in sections]


# Each heading and line may be run into the next, as it is when an ad is pasted into another site.
def laid_out(rng, sections):
    def section(heading, lines):
        return heading + "".join(rng.choice("\n\n ") + line for line in lines)

    return "\n".join(section(*each) for each in sections)
