#!/usr/bin/env python3
# Works out whole reports from the README's rules, with none of the program's code. The default
# report and --plain share the model's reader and the layout, so comparing them can't check those.
#
# Only the losses come from the program, as `year` lists them.
import itertools
import json
import math
import os
import random
import re
import subprocess
from fractions import Fraction

TRILLION = 10**12
PERCENTILES = ["50", "66.6", "99"]


def output(*arguments):
    command = [os.environ["PROGRAM"], *map(str, arguments)]
    return subprocess.run(command, stdout=subprocess.PIPE, check=True).stdout.decode()


def run(*arguments):
    """Returns the program's output as paragraphs, with a list of cells for each line."""
    return [
        [re.split(r"  +", line.strip()) for line in paragraph.splitlines()]
        for paragraph in output(*arguments).split("\n\n")
    ]


def number(cell):
    return int(cell.split()[0].replace(",", ""))


def average(total, count):
    return round(Fraction(total, count))


def expect(found, expected):
    if found != expected:
        raise SystemExit(f"the report has {found}, and not {expected}")


def any_model(rng, is_quoted):
    scale = rng.choice([3, 50, 10**6, 2**29, 2**31, 2**32, TRILLION])

    def amount():
        choices = [0, 1, scale // 2, scale - 1, scale, rng.randint(0, 4 * scale), TRILLION]
        return min(rng.choice(choices), TRILLION)

    def loss(i):
        sizes = sorted(max(amount(), 1) for _ in range(3))
        return dict(
            zip(["median", "one_in_100", "largest"], sizes),
            name=f"kind {i}",
            per_year=rng.choice([0.01, 0.3, 2, 9] + ([0] if i > 0 else [])),
            shape=rng.choice(["lognormal", "pareto"]),
        )

    def sublimits(excludes):
        groups = {}
        for kind in rng.sample(losses, len(losses)):
            if kind["name"] not in excludes and rng.random() < 0.7:
                groups.setdefault(rng.choice("abc"), []).append(kind["name"])
        return [dict(name=n, losses=own, yearly_cap=max(amount(), 1)) for n, own in groups.items()]

    def layer(i):
        excludes = [kind["name"] for kind in losses if rng.random() < 0.25]
        terms = dict(
            yearly_deductible=amount(),
            sublimits=sublimits(excludes),
            percent_paid=rng.choice([1, 50, 99.99, 100, rng.randint(100, 10_000) / 100]),
        )
        return dict(
            {field: amount() for field in ["deductible", "event_limit", "yearly_cap", "premium"]},
            name=f"layer {i}",
            excludes=excludes,
            **{field: value for field, value in terms.items() if is_quoted and rng.random() < 0.5},
        )

    losses = [loss(i) for i in range(rng.choice([1, 2, 3, 9, 20]))]
    programs = [
        dict(name=f"program {p}", layers=[layer(i) for i in range(rng.choice([0, 1, 3, 8, 40]))])
        for p in range(rng.randint(0, 3))
    ]
    return dict(losses=losses, programs=programs)


class Account:
    """One layer's year so far."""

    def __init__(self, layer):
        self.layer, self.borne, self.covered, self.paid = layer, 0, 0, 0
        self.under = {sublimit["name"]: 0 for sublimit in layer.get("sublimits", [])}

    def take(self, kind, offered):
        """Returns how many of these dollars the layer takes."""
        layer = self.layer
        borne = min(offered, layer.get("yearly_deductible", 0) - self.borne)
        own = [sublimit for sublimit in layer.get("sublimits", []) if kind in sublimit["losses"]]
        rooms = [sublimit["yearly_cap"] - self.under[sublimit["name"]] for sublimit in own]
        covered = min(offered - borne, layer["yearly_cap"] - self.covered, *rooms)
        self.borne += borne
        self.covered += covered
        for sublimit in own:
            self.under[sublimit["name"]] += covered
        self.paid = self.covered * round(100 * layer.get("percent_paid", 100)) // 10_000
        return borne + covered


def settle(layers, kinds, events):
    """Returns what the bank retains of each kind in a year, and each layer's account."""
    retained, accounts = dict.fromkeys(kinds, 0), [Account(layer) for layer in layers]
    for kind, loss in events:
        paid_before = sum(account.paid for account in accounts)

        # Each layer takes the lowest open dollars above its deductible.
        still_open = [(0, loss)]
        for layer, account in zip(layers, accounts):
            if kind in layer["excludes"]:
                continue
            room, rest = layer["event_limit"], []
            for low, high in still_open:
                start = min(max(low, layer["deductible"]), high)
                taken = account.take(kind, min(high - start, room))
                room -= taken
                rest += [(low, start), (start + taken, high)]
            still_open = [(low, high) for low, high in rest if low < high]
        retained[kind] += loss - (sum(account.paid for account in accounts) - paid_before)
    return retained, accounts


def check_layers(tables, layers, accounts):
    """Takes the table of a program's layers off `tables`, and any of their terms."""
    expected, terms = [], []
    for layer, years in zip(layers, zip(*accounts)):
        name = layer["name"]
        paid = average(sum(year.paid for year in years), len(years))
        used_up = sum(year.covered == layer["yearly_cap"] for year in years)
        expected.append([name, layer["premium"], paid, used_up])

        if amount := layer.get("yearly_deductible"):
            used_up = sum(year.borne == amount for year in years)
            terms.append([f"{name}: yearly deductible", amount, used_up])
        for sublimit in layer.get("sublimits", []):
            own, amount = sublimit["name"], sublimit["yearly_cap"]
            used_up = sum(year.under[own] == amount for year in years)
            terms.append([f"{name}: {own} sublimit", amount, used_up])

    for rows in filter(None, [expected, terms]):
        expect([[row[0], *map(number, row[1:])] for row in tables.pop(0)[2:]], rows)


def check_ledger(ledger, layers, accounts, retained):
    expect(ledger[0][3:-1], [layer["name"] for layer in layers])
    expect([*map(number, ledger[-1][2:])], [account.paid for account in accounts] + [retained])


def check_blame(table, kinds, worst):
    """`worst` has each year's events, and what's retained of each kind."""
    expected = []
    for kind in sorted(kinds, key=lambda kind: -sum(kept[kind] for _, kept in worst)):
        losses = sum(loss for events, _ in worst for cause, loss in events if cause == kind)
        retained = sum(kept[kind] for _, kept in worst)
        led = sum(kept[kind] > 0 and max(kept, key=kept.get) == kind for _, kept in worst)
        expected.append([kind, average(losses, len(worst)), average(retained, len(worst)), led])
    expect([[row[0], *map(number, row[1:3] + row[4:])] for row in table[2:-1]], expected)


def check_csv(table, averages, bad_years):
    """`table` has to have the names, amounts and marks of these two paragraphs of the report."""
    names = averages[0][1:]
    labels = ["Average losses", "Average insured", "Average retained", "Premiums"]
    labels.append("Average retained plus premiums")
    for percent, row in zip(PERCENTILES, bad_years[1:]):
        mark = " (UNRELIABLE)" if row[-1] == "UNRELIABLE" else ""
        labels.append(f"Retained at {percent}%{mark}")
    labels.append("Worst simulated")

    expected = [["Figure", *names]]
    for label, row in zip(labels, averages[1:] + bad_years[1:]):
        expected.append([label, *(str(number(cell)) for cell in row[1 : 1 + len(names)])])
    expect(table, "".join(",".join(row) + "\n" for row in expected))


def share_a_band(a, b, kinds):
    return (
        a["deductible"] == b["deductible"]
        and sum(round(100 * layer.get("percent_paid", 100)) for layer in [a, b]) <= 10_000
        and any(kind not in a["excludes"] + b["excludes"] for kind in kinds)
    )


def save(model):
    with open("model.json", "w") as file:
        json.dump(model, file)


def check_and_mend_bands(model, kinds):
    """A model with a shared band has to be refused. At 99.99%, a layer shares with no other."""
    save(model)
    named = []
    for program in model["programs"]:
        pairs = itertools.combinations(program["layers"], 2)
        for a, b in [pair for pair in pairs if share_a_band(*pair, kinds)]:
            named.append(f'"{a["name"]}" and "{b["name"]}" of "{program["name"]}"')
            if share_a_band(a, b, kinds):
                b["percent_paid"] = 99.99

    if named:
        ended = subprocess.run([os.environ["PROGRAM"], "report", "model.json"], capture_output=True)
        expect((ended.returncode, ended.stdout), (1, b""))
        expect(sum(pair in ended.stderr.decode() for pair in named), 1)


def check_report(seed):
    rng = random.Random(seed)
    model, count = any_model(rng, seed >= 60), rng.choice([1, 2, 17, 40, 200])
    beyond = rng.choice(["50", "75", "99.9"])
    kinds = [kind["name"] for kind in model["losses"]]
    check_and_mend_bands(model, kinds)
    save(model)

    years = []
    for year in range(1, count + 1):
        _, ledger = run("year", "model.json", year, "No insurance", "--seed", seed)
        years.append([(row[1], number(row[2])) for row in ledger[1:-1]])

    options = ["--years", count, "--seed", seed, "--worst", beyond]
    options += [word for percent in PERCENTILES for word in ["-p", percent]]
    _, averages, bad_years, *tables = run("report", "model.json", *options)
    check_csv(output("report", "model.json", "--csv", *options), averages, bad_years)

    ranks = [math.ceil(count * Fraction(percent) / 100) for percent in PERCENTILES]
    marks = [row[-1] == "UNRELIABLE" for row in bad_years[1:4]]
    expect(marks, [count - rank < 100 for rank in ranks])

    losses = average(sum(loss for events in years for _, loss in events), count)
    worst_count = max(math.floor(count * (100 - Fraction(beyond)) / 100), 1)
    for column, program in enumerate([dict(layers=[])] + model["programs"], 1):
        layers = sorted(program["layers"], key=lambda layer: layer["deductible"])
        kept, accounts = zip(*(settle(layers, kinds, events) for events in years))
        totals = [sum(by_kind.values()) for by_kind in kept]
        retained, premiums = average(sum(totals), count), sum(layer["premium"] for layer in layers)
        expect(
            [number(row[column]) for row in averages[1:]],
            [losses, losses - retained, retained, premiums, retained + premiums],
        )

        worst = sorted(range(count), key=lambda i: -totals[i])[:worst_count]
        expect(
            [number(row[column]) for row in bad_years[1:6]],
            [sorted(totals)[rank - 1] for rank in ranks] + [max(totals), worst[0] + 1],
        )

        if layers:
            _, ledger = run("year", "model.json", worst[0] + 1, program["name"], "--seed", seed)
            check_ledger(ledger, layers, accounts[worst[0]], max(totals))
        check_layers(tables, layers, accounts)
        check_blame(tables.pop(0), kinds, [(years[i], kept[i]) for i in worst])


# The later seeds have yearly deductibles, sublimits and percents paid.
for seed in range(120):
    print("seed", seed)
    check_report(seed)
