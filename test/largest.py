#!/usr/bin/env python3
# Settles a season with every number at its limit, which ends on the calendar's last day.
# The argument is the number of 1,000-day phases. The calendar has room for 3,650.
import datetime
import json
import os
import subprocess
import sys

phase_count = int(sys.argv[1]) if len(sys.argv) > 1 else 300
most, deepest, longest = 100_000_000, 100_000, 1000
last = datetime.date.max.toordinal()
first = last + 1 - longest * (phase_count + 1)
date = datetime.date.fromordinal

scale = [{"from_mm": 0, "pay": most, "per_mm": most}]
phases = [
    {
        "name": f"Phase {number}",
        "days": longest,
        "cap_per_ha": most,
        "shortfall": {"need_mm": deepest, "scale": scale},
        "dry_spell": {"pays": "each", "scale": [{"from_days": 1, "pay": most}]},
        "downpour": {"over_days": [1, 500, longest][number % 3], "pays": "each", "scale": scale},
    }
    for number in range(phase_count)
]
policy = {
    "name": "Largest",
    "sum_insured_per_ha": most,
    "minimum_payout": most,
    "dry_below_mm": deepest,
    "max_daily_mm": deepest,
    "sowing": {
        "opens": str(date(first)),
        "closes": str(date(first + longest - 1)),
        "rain_mm": deepest,
        "within_days": longest,
    },
    "phases": phases,
}
with open("policy.json", "w") as file:
    json.dump(policy, file)

# The sowing window is dry. After it, phases are flooded, silent, flooded at the backup, and dry.
weather = ["0,0", f"{deepest},0", ",", f",{deepest}"]
with open("readings.csv", "w") as file:
    file.write("date,main_mm,backup_mm\n")
    for day in range(first, last + 1):
        file.write(f"{date(day)},{weather[(day - first) // longest % 4]}\n")

command = [os.environ["PROGRAM"], "policy.json", "readings.csv", "--area", str(most)]
text = subprocess.check_output(command, text=True)
assert "to 9999-12-31" in text
silent_days = longest * len(range(2, phase_count + 1, 4))
payout = f"Provisional payout for {most} ha: Rs {most * most:,}.00"
assert text.endswith(f"{payout} ({silent_days:,} days have no reading)\n"), text[-200:]
text = subprocess.check_output(command + ["--json"], text=True)
assert text.endswith(f'"payout":{most * most}.00,"provisional":true}}\n'), text[-200:]
