#!/usr/bin/env python3
# Settles a state's roll through the built program, and then settles its register again.
# The arguments are the numbers of farms and of stations.
import json
import os
import pathlib
import subprocess
import sys
from decimal import Decimal

farm_count, station_count = map(int, sys.argv[1:] or [200_000, 1000])
examples = pathlib.Path(__file__).resolve().parent.parent / "examples"
rows = (examples / "readings.csv").read_text().splitlines()[1:]

# The stations take turns: what each has for the example's missing day, and the status, payout and
# assured amount that follow, in paise for each hectare.
kinds = [
    ("-999", "provisional", 1_618_750, 418_750),
    ("0", "final", 1_618_750, 1_618_750),
    ("100", "final", 1_118_750, 1_118_750),
    ("1O", "held", None, 0),
]
with open("readings.csv", "w") as file:
    file.write("station,date,main_mm,backup_mm\n")
    for row in rows:
        for station in range(station_count):
            file.write(f"S{station},{row.replace('-999', kinds[station % 4][0])}\n")


def money(paise, commas=""):
    return f"{paise // 100:{commas}}.{paise % 100:02}"


expected, total = [], 0
with open("roll.csv", "w") as file:
    file.write("farm,station,area_ha,paid\n")
    for farm in range(farm_count):
        station = farm % station_count
        _, status, payout, assured = kinds[station % 4]

        # Every third farm has the largest area, so the total is beyond 64 bits of paise.
        area = 10**12 if farm % 3 == 0 else 1 + farm * 7919 % 50_000
        hectares = f"{area // 10_000}.{area % 10_000:04}".rstrip("0").rstrip(".")
        paid = farm * 104_729 % 3_000_000
        file.write(f"F{farm},s{station},{hectares},{money(paid)}\n")

        assured = (assured * area + 5000) // 10_000
        payout = "" if payout is None else money((payout * area + 5000) // 10_000)
        now = max(assured - paid, 0)
        over = max(paid - assured, 0) if status == "final" else 0
        amounts = ",".join(map(money, [assured, paid, now, paid + now, over]))
        expected.append(f"F{farm},s{station},{hectares},{status},{payout},{amounts}")
        total += now


def run(roll, *options, exit_code=4, policy=examples / "groundnut.json"):
    command = [os.environ["PROGRAM"], policy, "readings.csv", "--roll", roll]
    done = subprocess.run(command + list(options), capture_output=True, text=True)
    assert done.returncode == exit_code, done.stderr[-200:]
    return done.stdout, done.stderr.splitlines()


register, messages = run("roll.csv")
assert register.splitlines()[1:] == expected
assert messages[-1] == f"{farm_count:,} farms, Rs {money(total, ',')} to pay now", messages[-1]
assert [line.split()[2] for line in messages[:-1]] == [f"S{n}" for n in range(3, station_count, 4)]

data = json.loads(run("roll.csv", "--json")[0], parse_float=str)
assert data["pay_now"] == money(total) and len(data["farms"]) == farm_count

pathlib.Path("register.csv").write_text(register)
assert run("register.csv")[1][-1] == f"{farm_count:,} farms, Rs 0.00 to pay now"

statement, _ = run("roll.csv", "--farm", "f0", exit_code=0)
assert "payout for 100000000 ha: Rs 1,618,750,000,000.00" in statement

# With a minimum of Rs 1,000, each small amount rises to that, or to the cap of Rs 25,000 a hectare.
terms = json.loads((examples / "groundnut.json").read_text())
pathlib.Path("minimum.json").write_text(json.dumps({**terms, "minimum_payout": 1000}))
register, _ = run("roll.csv", policy="minimum.json")
assert len(register.splitlines()) == 1 + farm_count
for before, after in zip(expected, register.splitlines()[1:]):
    before, after = before.split(","), after.split(",")
    least = min(1000, Decimal(before[2]) * 25_000)
    raised = [f"{least:.2f}" if cell and 0 < Decimal(cell) < least else cell for cell in before[4:6]]
    assert after[:6] == before[:4] + raised, after
