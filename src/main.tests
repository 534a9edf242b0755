// These tests run the real main on one farm's area, on a simulated machine.
import server/scenarios { CommandResult, run_command, start_command, write_file }
import ../monsoon { describe, parse_policy, parse_readings, settle }
import ./command_helpers { set_minimum, with_tool }
import ./examples {
  example_policy, example_readings, example_statement, mended_readings, rows_at, stations_file,
}
import ./gauges { Readings }
import ./helpers { june }
import ./samples
import ./units { Mm }

fn printed_for(rows: Str, options: Str = "") -> Text {
  write_file("rain", rows)
  outcome = run_command("policy rain --area 1.5 {options}")
  expect outcome.exit_code == 0
  outcome.stdout
}

fn last_line_for(rows: Str) -> Text { printed_for(rows).lines().last() else "" }

// A statement.

test "the example's statement is printed" with scenarios {
  with_tool(() => {
    expect run_command("policy rain --area 1.5") == CommandResult { stdout: example_statement }
  })
}

test "a last row of blank cells changes nothing" with scenarios {
  with_tool(() => {
    write_file("rain", example_readings + ",,\n")
    expect run_command("policy rain --area 1.5") == CommandResult { stdout: example_statement }
  })
}

test "--area ignores the station, and the last one that's given wins" with scenarios {
  rows = rows_at("Kadiri", mended_readings)[..30] + rows_at("Gooty", mended_readings)[30..]
  with_tool(() => {
    write_file("rain", stations_file(rows))
    expect run_command("policy rain --area 1.5 --area 2").stdout
      .ends_with("\nPayout for 2 ha: Rs 32,375.00\n")
  })
}

test "the JSON statement has the reading of each day that it cites" with scenarios {
  with_tool(() => {
    printed = run_command("policy rain --area 1.5 --json").stdout
    expect printed.contains(
      `"downpours":[{"offset":4,"days":[{"date":"2026-08-09","rain":{"backup":74.00}},`
    )
    expect json.decode<Statement>(printed).payout == 24_281.25
  })
}

fn csv_cell(reading: Mm?) -> Text {
  if reading is some(mm) { "{mm}" } else { "NA" }
}

fn as_csv(readings: Readings) -> Text {
  rows = readings.map((date, gauge) => "{date},{csv_cell(gauge.main)},{csv_cell(gauge.backup)}\n")
  "date,main_mm,backup_mm\n{rows.join("")}"
}

test "a season's files give the statement that the library gives" (seed: u32) with scenarios {
  sample = samples.draw(seed)
  statement = settle(sample.terms, sample.readings, sample.area)
  with_tool(() => {
    write_file("policy", json.encode(sample.terms))
    write_file("rain", as_csv(sample.readings))
    command = "policy rain --area {sample.area}"
    expect run_command(command) == CommandResult { stdout: describe(statement) }
    saved = run_command("{command} --json").stdout
    expect json.decode_strict<Statement>(saved) == statement
    expect json.parse(saved).at("provisional").bool() == statement.is_provisional()
  })
}

// Provisional and final payouts.

test "a payout that rests on a missing day is provisional" with scenarios {
  with_tool(() => {
    expect last_line_for(example_readings)
      == "Provisional payout for 1.5 ha: Rs 24,281.25 (1 day has no reading)"
    expect printed_for(example_readings, "--json").contains(`"provisional":true`)
    expect last_line_for(example_readings.replace("08-10,48.5,49.5", "08-10,,"))
      == "Provisional payout for 1.5 ha: Rs 20,175.00 (2 days have no reading)"
  })
}

test "a payout is final despite the backup gauge, or a gap after the season" with scenarios {
  with_tool(() => {
    expect last_line_for(mended_readings) == "Payout for 1.5 ha: Rs 24,281.25"
    expect printed_for(mended_readings, "--json").contains(`"provisional":false`)
    expect printed_for(mended_readings + "2026-08-20,,\n") == printed_for(mended_readings)
  })
}

test "a fault on both gauges is provisional, and a dry day is final" with scenarios {
  with_tool(() => {
    expect last_line_for(mended_readings.replace("08-10,48.5,49.5", "08-10,650,655"))
      == "Provisional payout for 1.5 ha: Rs 20,175.00 (1 day has no reading)"
    expect last_line_for(mended_readings.replace("08-10,48.5,49.5", "08-10,0,0"))
      == "Payout for 1.5 ha: Rs 20,175.00"
  })
}

test "a missing day in the sowing window makes a payout provisional" with scenarios {
  with_tool(() => {
    expect last_line_for(mended_readings.replace("2026-06-10,0,0\n", ""))
      == "Provisional payout for 1.5 ha: Rs 24,281.25 (1 day has no reading)"
    expect last_line_for(example_readings.replace("06-15,24,24.5", "06-15,,"))
      == "Provisional payout for 1.5 ha: Rs 10,800.00 (17 days have no reading)"
  })
}

test "a payout from half a season's file, or last year's, is provisional" with scenarios {
  with_tool(() => {
    expect last_line_for(example_readings.cut_text("2026-08-01").0)
      == "Provisional payout for 1.5 ha: Rs 16,620.00 (20 days have no reading)"
    expect last_line_for(example_readings.replace("2026", "2025"))
      == "Provisional payout for 1.5 ha: Rs 0.00 (86 days have no reading)"
  })
}

// The backup gauge's days.

test "a backup reading that put off sowing is named" with scenarios {
  rows = mended_readings.replace("06-15,24,24.5", "06-15,NA,10")
    + june(81).through(june(95)).map(date => "{date},0,0\n").join("")
  with_tool(() => {
    text = printed_for(rows)
    expect text.ends_with("\nPayout for 1.5 ha: Rs 15,300.00\n")
    expect text.lines()[3..6] == [
      "No sowing rain was measured by 2026-06-30, so the phases start the next day",
      "  Backup gauge: 2026-06-15",
      "",
    ]

    saved = printed_for(rows, "--json")
    expect saved.contains(`"sowing":{"date":"2026-06-30","backup":["2026-06-15"],`)
    expect describe(json.decode_strict<Statement>(saved)) == text
  })
}

test "the backup's days up to sowing are named before the missing ones" with scenarios {
  var rows = mended_readings.replace("06-10,0,0", "06-10,,")
  for start in ["06-11,3,", "06-12,0,", "06-15,24,", "06-16,14,"] {
    rows = rows.replace(start, "{start.cut(',').0},,")
  }

  with_tool(() => {
    text = printed_for(rows)
    expect text.ends_with("\nProvisional payout for 1.5 ha: Rs 24,281.25 (1 day has no reading)\n")
    expect text.lines()[3..9] == [
      "Sowing rain of 45 mm, 2026-06-13 to 2026-06-15",
      "  Backup gauge: 2026-06-11 to 2026-06-12, 2026-06-15",
      "  Sowing may have been earlier. No reading: 2026-06-10",
      "",
      "Establishment, 2026-06-16 to 2026-07-05                        Rs per ha",
      "  Backup gauge: 2026-06-16",
    ]

    expect printed_for(rows, "--json").contains(`"backup":["2026-06-11","2026-06-12","2026-06-15"]`)
    expect printed_for(example_readings, "--json").contains(`"backup":[]`)
  })
}

// A minimum payout.

// What follows the example's season total and the blank line under it.
fn ending_for(area: Str) -> Text {
  printed = run_command("policy rain --area {area}").stdout
  printed.cut_text("{"Season total".pad_end(63)}16,187.50\n\n").1 else panic("there is a total")
}

test "a small payout is topped up, and the statement says by how much" with scenarios {
  with_tool(() => {
    set_minimum("1000")
    expect ending_for("0.05")
      == "Small payout of Rs 809.38, topped up by Rs 190.62\n"
        + "Provisional payout for 0.05 ha: Rs 1,000.00 (1 day has no reading)\n"

    saved = run_command("policy rain --area 0.05 --json").stdout
    expect saved.contains(
      `"paid_per_ha":16187.50,"farm_minimum":1000.00,"top_up":190.62,"payout":1000.00,`
    )
  })
}

test "a large payout isn't topped up, nor is a small one without a minimum" with scenarios {
  with_tool(() => {
    small = "Provisional payout for 0.05 ha: Rs 809.38 (1 day has no reading)\n"
    expect ending_for("0.05") == small
    set_minimum("0")
    expect ending_for("0.05") == small

    set_minimum("1000")
    expect printed_for(example_readings) == example_statement
    expect printed_for(example_readings, "--json").contains(`"top_up":0.00,`)
  })
}

test "a payout is topped up only if it's at least a paisa short" with scenarios {
  with_tool(() => {
    set_minimum("1295")
    expect ending_for("0.08")
      == "Provisional payout for 0.08 ha: Rs 1,295.00 (1 day has no reading)\n"

    set_minimum("1295.01")
    expect ending_for("0.08")
      == "Small payout of Rs 1,295.00, topped up by Rs 0.01\n"
        + "Provisional payout for 0.08 ha: Rs 1,295.01 (1 day has no reading)\n"
  })
}

test "a tiny plot is topped up only as far as its season's cap" with scenarios {
  with_tool(() => {
    set_minimum("1000")
    expect ending_for("0.02")
      == "Small payout of Rs 323.75, topped up by Rs 176.25\n"
        + "Provisional payout for 0.02 ha: Rs 500.00 (1 day has no reading)\n"
  })
}

test "a farm that earned nothing gets no minimum" with scenarios {
  rows = june(10).through(june(122)).map(date => "{date},10,10\n")
  with_tool(() => {
    set_minimum("1000")
    write_file("rain", "date,main_mm,backup_mm\n{rows.join("")}")
    expect run_command("policy rain --area 0.05").stdout
      .ends_with(" 0.00\n\nPayout for 0.05 ha: Rs 0.00\n")
  })
}

// Refusals and exit codes.

test "invalid input exits with 1, and prints no statement" with scenarios {
  with_tool(() => {
    write_file("rain", example_readings + "2026-06-10,9,9\n")
    expect run_command("policy rain --area 1") == CommandResult {
      exit_code: 1,
      stderr: "monsoon: readings: line 73: 2026-06-10 already has different readings\n",
    }

    write_file("policy", example_policy.cut_text(`"phases"`).0 + `"phases": []}`)
    expect run_command("policy rain --area 1") == CommandResult {
      exit_code: 1,
      stderr: "monsoon: policy: \"phases\": must list at least one phase\n",
    }
  })
}

test "a policy with a dry spell longer than its phase gets no statement" with scenarios {
  with_tool(() => {
    write_file("policy", example_policy.replace(`"from_days": 12`, `"from_days": 30`))
    expect last_line_for(example_readings)
      == "Provisional payout for 1.5 ha: Rs 20,381.25 (1 day has no reading)"

    write_file("policy", example_policy.replace(`"from_days": 12`, `"from_days": 31`))
    expect run_command("policy rain --area 1.5") == CommandResult {
      exit_code: 1,
      stderr: "monsoon: policy: \"phases[1]\": must have no dry_spell from_days above its days\n",
    }
  })
}

test "of two downpours that can't be reached, the first one's phase is named" with scenarios {
  cover = json.parse(example_policy).at("phases").item(2).at("downpour").json()
  terms = example_policy
    .replace(`"max_daily_mm": 600`, `"max_daily_mm": 99`)
    .replace(`"days": 20,`, "\"days\": 20, \"downpour\": {cover},")
  with_tool(() => {
    write_file("policy", terms)
    expect run_command("policy rain --area 1.5") == CommandResult {
      exit_code: 1,
      stderr: "monsoon: policy: \"phases[0].downpour\": "
        + "must have no from_mm above over_days times max_daily_mm\n",
    }
  })
}

test "a policy with a bad minimum gets no statement" with scenarios {
  minimum = each("-1", "1000.005", "100000000.01")
  with_tool(() => {
    set_minimum(minimum)
    outcome = run_command("policy rain --area 0.05")
    expect outcome.exit_code == 1 and outcome.stdout == ""
    expect outcome.stderr.starts_with(`monsoon: policy: "minimum_payout": must`)
  })
}

test "ditto marks or a remark on two lines refuse the readings" with scenarios {
  rows = mended_readings.lines()[1..].map(row => "Patnam,{row},Rao,ok\n")
  plain = "village,date,main_mm,backup_mm,observer,remark\n{rows.join("")}"
  broken = each(
    plain.replace(
      "74,Rao,ok\nPatnam,2026-08-10,48.5,49.5,Rao,ok",
      "74,\",ok\n\",\",48.5,49.5,Rao,\"",
    ),
    plain.replace("74,Rao,ok", "74,Rao,\"Gauge\noverflowed\""),
  )
  with_tool(() => {
    expect last_line_for(plain) == "Payout for 1.5 ha: Rs 24,281.25"

    write_file("rain", broken)
    expect run_command("policy rain --area 1.5") == CommandResult {
      exit_code: 1,
      stderr: "monsoon: readings: line 62: "
        + "a row must be one line, so remove line breaks and ditto marks\n",
    }
  })
}

// Changes one character, or cuts the text off there.
fn damaged(text: Str, position: u16, replacement: Char?) -> Text {
  at = Int(position) % text.size
  if replacement is some(c) { "{text[..at]}{c}{text[at + 1..]}" } else { text[..at] }
}

test "damaged input is refused or settled" (in_policy: Bool, position: u16, replacement: Char?) {
  policy_json: Text = if in_policy {
    damaged(example_policy, position, replacement)
  } else {
    example_policy
  }

  readings_csv: Text = if in_policy {
    example_readings
  } else {
    damaged(example_readings, position, replacement)
  }

  statement = settle(parse_policy(policy_json), parse_readings(readings_csv), 1) catch _ { return }
  expect statement.payout <= statement.sum_insured
  heading = if statement.is_provisional() { "Provisional payout" } else { "Payout" }
  expect describe(statement).contains("\n{heading} for 1 ha")
}

test "a missing file or a bad area exits with 2" with scenarios {
  with_tool(() => {
    expect run_command("policy x --area 1")
      == CommandResult { exit_code: 2, stderr: "monsoon: \"x\": no such file or folder\n" }
    expect run_command("x rain --area 1")
      == CommandResult { exit_code: 2, stderr: "monsoon: \"x\": no such file or folder\n" }
    for area in ["", "--area 0", "--area -1", "--area 0.00001", "--area 100000001"] {
      expect run_command("policy rain {area}").exit_code == 2
    }
  })
}

test "a statement that can't be written exits with 3" with scenarios {
  with_tool(() => {
    process = start_command("policy rain --area 1")
    process.close_output()
    expect process.wait_for_exit(1m) == 3
  })
}
