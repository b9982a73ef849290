#!/usr/bin/env python3
# Runs a million shocks through the built program, and checks its report against the input.
import datetime
import json
import os
import random
import subprocess

SHOCKS = 1_000_000
LENGTH = datetime.timedelta(hours=72)
DEDUCTIBLE_CENTS, CEILING_CENTS = 100_000_000, 900_000_000

# Aftershocks over ten years, most of them in the first days, and in no order. Those of the first
# ten minutes lose nothing, and nor does every seventh.
random.seed(1)
main_shock = datetime.datetime(2000, 1, 1)
rows = {}
with open("in", "w") as file:
    file.write("time,region,loss\n")
    for line in range(2, SHOCKS + 2):
        time = main_shock + datetime.timedelta(hours=87_600 ** random.random() - 1)
        region = "North" if line % 10 else "South"
        cents = int(random.paretovariate(1.1) * 100_000)
        if time < main_shock + datetime.timedelta(minutes=10) or line % 7 == 0:
            cents = 0
        rows[line] = (time, region, cents)
        file.write(f"{time.isoformat()}Z,{region},{cents // 100}.{cents % 100:02}\n")


def run(*options):
    terms = f"--hours 72 --deductible {DEDUCTIBLE_CENTS // 100} --ceiling {CEILING_CENTS // 100}"
    command = [os.environ["PROGRAM"], "in", *terms.split(), *options]
    return subprocess.run(command, check=True, stdout=subprocess.PIPE, text=True).stdout


def parse_time(text):
    return datetime.datetime.fromisoformat(text.rstrip("Z"))


# Returns the cents that the report recovers.
def check(report, allows_short):
    lines, recovered = [], 0
    for region in report["regions"]:
        earliest = min(
            time for time, name, cents in rows.values() if name == region["name"] and cents > 0
        )
        for event in region["events"]:
            opens, closes = parse_time(event["opens"]), parse_time(event["closes"])
            assert earliest <= opens < closes <= opens + LENGTH
            assert allows_short or closes == opens + LENGTH
            earliest = closes

            loss = 0
            for shock in event["shocks"]:
                time, name, cents = rows[shock["line"]]
                assert opens <= time < closes and name == region["name"]
                loss += cents
                lines.append(shock["line"])
            assert event["recovered_cents"] == min(loss - DEDUCTIBLE_CENTS, CEILING_CENTS) > 0
            recovered += event["recovered_cents"]
        lines += [shock["line"] for shock in region["outside"]]

    assert sorted(lines) == list(rows)
    assert report["recovered_cents"] == recovered >= report["simple_recovery_cents"]
    assert recovered + report["retained_cents"] == sum(cents for _, _, cents in rows.values())
    return recovered


full = check(json.loads(run("--json")), allows_short=False)
short = check(json.loads(run("--json", "--allow-short")), allows_short=True)
assert 0 < full < short
assert f" {full // 100:,}.{full % 100:02}\nRetained " in run()
