#!/usr/bin/env python3
# Runs a million rows over 100,000 years through the built program. It works out the shares, the
# annual limit, the premiums, the mean and the tail for itself, from the input and the reported
# windows.
import collections
import datetime
import gc
import json
import os
import random
import subprocess

ROWS, YEARS = 1_000_000, 100_000
DEDUCTIBLE, CEILING, PREMIUM, REINSTATEMENTS = 100_000, 500_000, 33_333, 1
COLUMNS = ["loss_cents", "recovered_cents", "retained_cents", "reinstatement_premium_cents"]

gc.disable()  # Searching each parsed report for cycles would take much of the script's time.


def amount(cents):
    return f"{cents // 100}.{cents % 100:02}"


# Shocks are on whole days, so that windows in different regions often open together.
random.seed(1)
days = [datetime.date(2000, 1, 1) + datetime.timedelta(days=day) for day in range(30)]
losses = collections.Counter()
with open("in", "w") as file:
    file.write("year,time,region,loss\n")
    for _ in range(ROWS):
        year = random.randint(1, YEARS)
        region = random.choice(["alps", "Bay", "coast"])
        cents = int(random.paretovariate(1.1) * 50_000)
        losses[year] += cents
        file.write(f"{year},{random.choice(days)}T00:00:00Z,{region},{amount(cents)}\n")


def run(*options):
    terms = (
        f"--hours 72 --deductible {amount(DEDUCTIBLE)} --ceiling {amount(CEILING)} --years {YEARS} "
        f"--reinstatements {REINSTATEMENTS} --premium {amount(PREMIUM)}"
    )
    command = [os.environ["PROGRAM"], "in", *terms.split(), *options]
    return subprocess.run(command, check=True, stdout=subprocess.PIPE, text=True).stdout


def rounded(numerator, denominator):
    return (2 * numerator + denominator) // (2 * denominator)


# Returns the year's figures, in the order of COLUMNS.
def check_year(year, share):
    events = {}
    for region in year["regions"]:
        total = 0
        for event in region["events"]:
            whole = min(event["loss_cents"] - DEDUCTIBLE, CEILING)
            due = rounded((total + whole) * share, 10_000) - rounded(total * share, 10_000)
            assert abs(due * 10_000 - whole * share) < 10_000
            events[event["opens"], region["name"].lower()] = (event, due)
            total += whole

    limit, recovered = rounded((REINSTATEMENTS + 1) * CEILING * share, 10_000), 0
    for _, (event, due) in sorted(events.items()):
        paid = min(due, limit - recovered)
        assert event["recovered_cents"] == paid
        recovered += paid

    loss = losses[year["year"]]
    reinstated = min(recovered * 10_000, REINSTATEMENTS * CEILING * share)
    premium = rounded(PREMIUM * reinstated, CEILING * 10_000)
    figures = [loss, recovered, loss - recovered, premium]
    assert [year[column] for column in COLUMNS] == figures
    return figures


# `share` is in basis points.
def check(share, *options):
    report = json.loads(run("--json", *options))
    assert [year["year"] for year in report["years"]] == sorted(losses)
    assert report["over_limit_cents"] > 0 and len(report["return_periods"]) == 8

    every_year = [check_year(year, share) for year in report["years"]]
    every_year += [[0] * 4] * (YEARS - len(losses))
    for column, values in zip(COLUMNS, zip(*every_year)):
        assert report[column] == sum(values)
        assert column == "retained_cents" or report["mean"][column] == rounded(sum(values), YEARS)
        falling = sorted(values, reverse=True)
        for period in report["return_periods"]:
            assert period[column] == falling[YEARS // period["one_in"] - 1]

    mean = report["mean"]
    assert mean["retained_cents"] == mean["loss_cents"] - mean["recovered_cents"]
    rows = run(*options).replace(",", "").splitlines()
    [shown] = [row for row in rows if row.startswith("Mean")]
    assert shown.split()[1:] == [amount(mean[column]) for column in COLUMNS]


check(10_000)
check(6_257, "--share", "62.57")
