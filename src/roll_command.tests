// These tests run the real main on a roll, on a simulated machine.
import random
import server/scenarios { CommandResult, run_command, start_command, write_file }
import ./command_helpers { set_minimum, with_tool }
import ./examples {
  example_policy, example_readings, example_statement, mended_readings, rows_at, stations_file,
}

const one_farm = "farm,station,area_ha,paid\nF1,Kadiri,1.5,\n"

const three_farms =
  "farm,station,area_ha,paid\nF1,Kadiri,1.5,\nF2, gooty ,1.50,6281.25\nF3,Gooty,0.4047,7000\n"

// Both stations have the example's rows, but Gooty has a reading for its missing day.
fn station_rows() -> List<Text> {
  rows_at("Kadiri", example_readings) + rows_at("Gooty", mended_readings)
}

fn rain() -> Text { stations_file(station_rows()) }

fn rain_without(is_lost: fn(Str) -> Bool) -> Text {
  stations_file(station_rows().filter(row => not is_lost(row)))
}

fn misread_rain() -> Text {
  rain().replace("Gooty,2026-07-01,0,", "Gooty,2026-07-01,1O,")
}

fn kadiri() -> Text { stations_file(rows_at("Kadiri", mended_readings)) }

fn run_roll(roll: Str, readings: Str, options: Str = "") -> CommandResult {
  write_file("farms.csv", roll)
  write_file("rain.csv", readings)
  run_command("policy rain.csv --roll farms.csv {options}")
}

fn expect_refused(outcome: CommandResult, start: Str, file: Str) {
  expect outcome.exit_code == 1 and outcome.stdout == ""
  expect outcome.stderr.starts_with("monsoon: {start}")
    and outcome.stderr.ends_with("(in {file})\n")
}

const header = "farm,station,area_ha,status,payout,assured,paid_before,pay_now,paid,overpaid\n"
const f1 = "F1,Kadiri,1.5,provisional,24281.25,6281.25,0.00,6281.25,6281.25,0.00\n"
const f2 = "F2,gooty,1.5,final,24281.25,24281.25,6281.25,18000.00,24281.25,0.00\n"
const f3 = "F3,Gooty,0.4047,final,6551.08,6551.08,7000.00,0.00,7000.00,448.92\n"

const first_run = CommandResult {
  stdout: header + f1 + f2 + f3,
  stderr: "3 farms, Rs 24,281.25 to pay now\n",
}

// The register's row for a farm that's paid all of its final payout now.
fn paid_in_full(farm: Str, payout: Str) -> Text {
  "{farm},final,{payout},{payout},0.00,{payout},{payout},0.00\n"
}

// A register.

test "a roll gives a register and a total, in whatever order the readings are" with scenarios {
  with_tool(() => {
    expect run_roll(three_farms, rain()) == first_run

    var rows = station_rows(), rng = random.new(1)
    rng.shuffle(edit rows)
    expect run_roll(three_farms, stations_file(rows)) == first_run
  })
}

test "with --json, the rows are under farms and the total is under pay_now" with scenarios {
  with_tool(() => {
    outcome = run_roll(three_farms, rain(), "--json")
    expect outcome.exit_code == 0 and outcome.stderr == first_run.stderr
    expect outcome.stdout.starts_with(`{"farms":[{"farm":"F1","station":"Kadiri",`)
    expect outcome.stdout.ends_with(`"overpaid":448.92}],"pay_now":24281.25}` + "\n")
  })
}

test "blank rows, a name with a comma and an empty roll are all settled" with scenarios {
  with_tool(() => {
    expect run_roll(three_farms + ",,,\n", rain() + ",,,\n") == first_run

    register = run_roll(three_farms.replace("F1", `"Rao, K."`), rain()).stdout
    expect register == first_run.stdout.replace("F1", `"Rao, K."`)
    expect run_roll(register, rain()).stdout.lines()[1]
      == `"Rao, K.",Kadiri,1.5,provisional,24281.25,6281.25,6281.25,0.00,6281.25,0.00`

    expect run_roll("farm,station,area_ha,paid\n", rain())
      == CommandResult { stdout: header, stderr: "0 farms, Rs 0.00 to pay now\n" }
  })
}

test "a gap in a phase holds back that phase, and one before sowing holds back all" with scenarios {
  with_tool(() => {
    cut_short = rain_without(row => row.starts_with("Gooty") and row >= "Gooty,2026-08-05")
    expect run_roll(three_farms, cut_short).stdout
      == header
        + f1
        + "F2,gooty,1.5,provisional,18000.00,18000.00,6281.25,11718.75,18000.00,0.00\n"
        + "F3,Gooty,0.4047,provisional,4856.40,4856.40,7000.00,0.00,7000.00,0.00\n"

    late_start = rain_without(row => row.starts_with("Gooty,2026-06-10"))
    expect run_roll(three_farms, late_start).stdout.lines()[2]
      == "F2,gooty,1.5,provisional,24281.25,0.00,6281.25,0.00,6281.25,0.00"
  })
}

test "the season's cap applies to the assured amount too" with scenarios {
  (cap, amounts) = each(("10000", "15000.00,6281.25"), ("4000", "6000.00,6000.00"))
  with_tool(() => {
    write_file("policy", example_policy.replace("25000", cap))
    expect run_roll(three_farms, rain()).stdout.contains("\nF1,Kadiri,1.5,provisional,{amounts},")
  })
}

// A register as the next roll.

test "a register serves as the next roll, and pays only what a new reading adds" with scenarios {
  with_tool(() => {
    expect run_roll(first_run.stdout, rain()).stderr == "3 farms, Rs 0.00 to pay now\n"

    outcome = run_roll(first_run.stdout, rain().replace("07-30,-999,", "07-30,100,"))
    expect outcome.stderr == "3 farms, Rs 10,500.00 to pay now\n"
    expect outcome.stdout.lines()[1]
      == "F1,Kadiri,1.5,final,16781.25,16781.25,6281.25,10500.00,16781.25,0.00"
  })
}

test "a late main reading can leave a farm overpaid" with scenarios {
  with_tool(() => {
    first = run_roll(one_farm, kadiri())
    expect first.stderr == "1 farm, Rs 24,281.25 to pay now\n"
    expect run_roll(first.stdout, kadiri().replace("08-09,999.9,", "08-09,40,")).stdout
      == header + "F1,Kadiri,1.5,final,20456.25,20456.25,24281.25,0.00,24281.25,3825.00\n"
  })
}

test "a register doesn't record its policy, so a lower minimum leaves it overpaid" with scenarios {
  with_tool(() => {
    set_minimum("1000")
    register = run_roll(one_farm.replace("1.5", "0.05"), kadiri()).stdout
    expect register == header + paid_in_full("F1,Kadiri,0.05", "1000.00")

    set_minimum("500")
    expect run_roll(register, kadiri()).stdout
      == header + "F1,Kadiri,0.05,final,809.38,809.38,1000.00,0.00,1000.00,190.62\n"
  })
}

// One farm's statement.

test "--farm prints a farm's statement, just as --area would" with scenarios {
  with_tool(() => {
    expect run_roll(three_farms, rain(), "--farm f1") == CommandResult { stdout: example_statement }

    format = each("", "--json")
    write_file("gooty.csv", rain_without(row => row.starts_with("Kadiri")))
    expect run_roll(three_farms, rain(), "--farm ' F3 ' {format}")
      == run_command("policy gooty.csv --area 0.4047 {format}")
  })
}

test "an unknown or held farm has no statement, but its neighbour has" with scenarios {
  with_tool(() => {
    expect run_roll(three_farms, rain(), "--farm F9")
      == CommandResult { exit_code: 1, stderr: "monsoon: farm F9: it isn't on the roll\n" }

    held = run_roll(three_farms, misread_rain(), "--farm F2")
    expect held.exit_code == 1 and held.stdout == ""
    expect held.stderr.starts_with("monsoon: farm F2: station Gooty is held: readings: line 94: ")
    expect run_roll(three_farms, misread_rain(), "--farm F1")
      == CommandResult { stdout: example_statement }
  })
}

// A minimum payout.

const small_farms =
  "farm,station,area_ha,paid\nF1,Kadiri,0.2,\nF2,Gooty,0.05,809.38\nF3,Gooty,0.05,1100\n"

test "a register pays from the topped-up amounts" with scenarios {
  with_tool(() => {
    set_minimum("1000")
    expect run_roll(small_farms, rain()) == CommandResult {
      stdout: header
        + "F1,Kadiri,0.2,provisional,3237.50,1000.00,0.00,1000.00,1000.00,0.00\n"
        + "F2,Gooty,0.05,final,1000.00,1000.00,809.38,190.62,1000.00,0.00\n"
        + "F3,Gooty,0.05,final,1000.00,1000.00,1100.00,0.00,1100.00,100.00\n",
      stderr: "3 farms, Rs 1,190.62 to pay now\n",
    }
  })
}

test "--farm shows a top-up of the payout, but not one of the assured amount" with scenarios {
  with_tool(() => {
    set_minimum("1000")
    expect run_roll(small_farms, rain(), "--farm F1").stdout
      .ends_with("16,187.50\n\nProvisional payout for 0.2 ha: Rs 3,237.50 (1 day has no reading)\n")
    expect run_roll(small_farms, rain(), "--farm F2").stdout.ends_with(
      "\n\nSmall payout of Rs 809.38, topped up by Rs 190.62\nPayout for 0.05 ha: Rs 1,000.00\n"
    )
  })
}

test "a top-up that was paid early counts toward the final payout" with scenarios {
  with_tool(() => {
    set_minimum("1000")
    register = run_roll(small_farms, rain()).stdout
    expect run_roll(register, rain().replace("07-30,-999,", "07-30,100,")).stdout.lines()[1]
      == "F1,Kadiri,0.2,final,2237.50,2237.50,1000.00,1237.50,2237.50,0.00"
  })
}

test "a farm with nothing assured, or a held one, gets no minimum yet" with scenarios {
  with_tool(() => {
    set_minimum("1000")
    late_start = rain_without(row => row.starts_with("Kadiri,2026-06-10"))
    expect run_roll(small_farms, late_start).stdout.lines()[1]
      == "F1,Kadiri,0.2,provisional,3237.50,0.00,0.00,0.00,0.00,0.00"
    expect run_roll(small_farms, misread_rain()).stdout.lines()[2]
      == "F2,Gooty,0.05,held,,0.00,809.38,0.00,809.38,0.00"
  })
}

test "in a register too, a tiny plot's top-up stops at its own cap" with scenarios {
  with_tool(() => {
    set_minimum("1000")
    expect run_roll(small_farms.replace("0.2", "0.02"), rain()).stdout.lines()[1]
      == "F1,Kadiri,0.02,provisional,500.00,500.00,0.00,500.00,500.00,0.00"
  })
}

test "the minimum is for each row of the roll" with scenarios {
  plots = [1, 2, 3, 4, 5].map(number => "F{number},Kadiri,0.04,\n")
  with_tool(() => {
    set_minimum("1000")
    expect run_roll(one_farm.replace("1.5", "0.2"), kadiri()).stderr
      == "1 farm, Rs 3,237.50 to pay now\n"
    expect run_roll("farm,station,area_ha,paid\n{plots.join("")}", kadiri()).stderr
      == "5 farms, Rs 5,000.00 to pay now\n"
  })
}

// Held stations.

test "a station's mistake holds its own farms, and no others" with scenarios {
  (readings, why): (Text, Str) = each(
    (
      misread_rain(),
      "Gooty is held: readings: line 94: main_mm must be a number with at most two decimal places, or NA",
    ),
    (
      rain() + "Gooty,2026-07-01,9,9\n",
      "Gooty is held: readings: line 144: 2026-07-01 already has different readings",
    ),
    (
      rain_without(row => row.starts_with("Gooty")),
      "gooty is held: readings: there are no rows for it",
    ),
  )
  with_tool(() => {
    expect run_roll(three_farms, readings) == CommandResult {
      exit_code: 4,
      stdout: header
        + f1
        + "F2,gooty,1.5,held,,0.00,6281.25,0.00,6281.25,0.00\n"
        + "F3,Gooty,0.4047,held,,0.00,7000.00,0.00,7000.00,0.00\n",
      stderr: "monsoon: station {why}\n3 farms, Rs 6,281.25 to pay now\n",
    }

    expect run_roll(three_farms.cut_text("F2").0, readings)
      == CommandResult { stdout: header + f1, stderr: "1 farm, Rs 6,281.25 to pay now\n" }
  })
}

test "a late reading that's added beside its day's row holds the station" with scenarios {
  readings =
    rain_without(row => row.starts_with("Gooty")) + "Kadiri,2026-07-30,{each("0", "NA")},\n"
  with_tool(() => {
    expect run_roll(one_farm, readings) == CommandResult {
      exit_code: 4,
      stdout: header + "F1,Kadiri,1.5,held,,0.00,0.00,0.00,0.00,0.00\n",
      stderr: "monsoon: station Kadiri is held: "
        + "readings: line 73: 2026-07-30 already has different readings\n"
        + "1 farm, Rs 0.00 to pay now\n",
    }
  })
}

// Names.

fn roll_of(names: [Str]) -> Text {
  "farm,station,area_ha,paid\n{names.map(name => "{name},Kadiri,1,\n").join("")}"
}

test "a farm can't be listed again with other spaces, or unseen ones" with scenarios {
  (name, again) = each(("Rao K", "Rao\u{a0}K"), ("Rao K", "Rao  K"), ("F1", "F1\u{200b}"))
  with_tool(() => {
    outcome = run_roll(roll_of([name, again]), kadiri())
    expect_refused(outcome, "roll: line 3: this farm is already on line 2", "farms.csv")
  })
}

test "a zero-width space is no name, but a space between words counts" with scenarios {
  with_tool(() => {
    outcome = run_roll(roll_of(["\u{200b}"]), kadiri())
    expect_refused(outcome, "roll: line 2: farm can't be blank", "farms.csv")
    expect run_roll(roll_of(["Rao K", "RaoK"]), kadiri()).stdout
      == header
        + paid_in_full("Rao K,Kadiri,1", "16187.50")
        + paid_in_full("RaoK,Kadiri,1", "16187.50")
  })
}

test "a joiner alone is no name" with scenarios {
  with_tool(() => {
    outcome = run_roll(roll_of(["\u{200d}"]), kadiri())
    expect_refused(outcome, "roll: line 2: farm can't be blank", "farms.csv")
  })
}

test "a station is found despite a no-break space, which its farm's row keeps" with scenarios {
  farm = "F1,Kadiri\u{a0}East,1"
  with_tool(() => {
    readings = stations_file(rows_at("Kadiri East", mended_readings))
    expect run_roll("farm,station,area_ha,paid\n{farm},\n", readings).stdout
      == header + paid_in_full(farm, "16187.50")
  })
}

test "a row under a misspelt station is a missing day, and isn't reported" with scenarios {
  with_tool(() => {
    readings = kadiri().replace("Kadiri,2026-06-11", "Kadri,2026-06-11")
    expect run_roll(one_farm, readings) == CommandResult {
      stdout: header + "F1,Kadiri,1.5,provisional,24281.25,0.00,0.00,0.00,0.00,0.00\n",
      stderr: "1 farm, Rs 0.00 to pay now\n",
    }
  })
}

// Files that are joined end to end.

// Gooty's mended readings, as a file with this header and its columns in this order.
fn gooty_file(titles: Str, order: [Int; 4]) -> Text {
  rows = rows_at("Gooty", mended_readings)
    .map(row => order.map(at => row.split(',').list()[at]).join(","))
  "{titles}\n{rows.join("\n")}\n"
}

test "a second header with the same columns is skipped" with scenarios {
  titles = each("station,date,main_mm,backup_mm", "\u{feff}Station, Date ,MAIN_MM,backup_mm")
  with_tool(() => {
    readings = kadiri() + gooty_file(titles, [0, 1, 2, 3])
    expect run_roll("farm,station,area_ha,paid\nF2,Gooty,1.5,\n", readings) == CommandResult {
      stdout: header + paid_in_full("F2,Gooty,1.5", "24281.25"),
      stderr: "1 farm, Rs 24,281.25 to pay now\n",
    }

    alone = run_command("policy rain.csv --area 1.5")
    expect alone.exit_code == 1 and alone.stderr.starts_with("monsoon: readings: line 73: ")
  })
}

test "a second header that differs refuses the run, whichever station is used" with scenarios {
  gooty = each(
    gooty_file("station,date,backup_mm,main_mm", [0, 1, 3, 2]),
    gooty_file("date,station,main_mm,backup_mm", [1, 0, 2, 3]),
    gooty_file("station,date,backup,main", [0, 1, 3, 2]),
  )
  roll = "farm,station,area_ha,paid\nF2,{each("Gooty", "Kadiri")},1.5,\n"
  with_tool(() => {
    outcome = run_roll(roll, kadiri() + gooty)
    expect_refused(outcome, "readings: line 73: the headers differ", "rain.csv")
  })
}

test "a second header may have another column, but a row below it may not" with scenarios {
  readings = kadiri() + "station,date,main_mm,backup_mm,note\n"
  with_tool(() => {
    expect run_roll(one_farm, readings).stderr == "1 farm, Rs 24,281.25 to pay now\n"
    expect_refused(
      run_roll(one_farm, readings + "Gooty,2026-06-10,0,0,ok\n"),
      "readings: line 74: a row has a different number of cells than the header",
      "rain.csv",
    )
  })
}

// A row is one line.

const not_one_line = "a row must be one line, so remove line breaks and ditto marks"

test "ditto marks in several columns refuse a roll" with scenarios {
  roll = """
    farm,village,bank,seed,station,area_ha,paid
    F1,Alampur,SBI,K9,Kadiri,1,
    F2,",",",Kadiri,0.5,
    F3,",",",Kadiri,3,
    """

  with_tool(() => {
    expect_refused(run_roll(roll, kadiri()), "roll: line 3: {not_one_line}", "farms.csv")
    expect run_roll(roll.replace(`"`, "same"), kadiri()) == CommandResult {
      stdout: header
        + paid_in_full("F1,Kadiri,1", "16187.50")
        + paid_in_full("F2,Kadiri,0.5", "8093.75")
        + paid_in_full("F3,Kadiri,3", "48562.50"),
      stderr: "3 farms, Rs 72,843.75 to pay now\n",
    }
  })
}

test "a ditto mark can't close a quote that the row above left open" with scenarios {
  roll = "farm,owner,station,area_ha,paid\nF1,\"Rao, K.,Kadiri,0.5,\nF2,\",Kadiri,3,\n"
  with_tool(() => {
    expect_refused(run_roll(roll, kadiri()), "roll: line 2: {not_one_line}", "farms.csv")
  })
}

test "a name or an address is refused on two lines, and paid once on one" with scenarios {
  roll = each(
    "farm,station,area_ha,paid\n\"Sy 1,2,3,4,5,6,7,8,9,10\nPatnam\",Kadiri,1.5,\n",
    "farm,address,station,area_ha,paid\nF1,\"Main Road\nPatnam\",Kadiri,1.5,\n",
  )
  with_tool(() => {
    expect_refused(run_roll(roll, kadiri()), "roll: line 2: {not_one_line}", "farms.csv")

    paid = run_roll(roll.replace("\nPatnam", " Patnam"), kadiri())
    expect paid.stderr == "1 farm, Rs 24,281.25 to pay now\n"
    expect run_roll(paid.stdout, kadiri()).stderr == "1 farm, Rs 0.00 to pay now\n"
  })
}

test "a line break is refused in an earlier register, or at an unused station" with scenarios {
  with_tool(() => {
    register = header + f1.replace("F1", "\"Rao\nK\"")
    expect_refused(run_roll(register, kadiri()), "roll: line 2: {not_one_line}", "farms.csv")

    readings = kadiri() + "\"Gooty\nEast\",2026-06-10,0,0\n"
    expect_refused(run_roll(header + f1, readings), "readings: line 73: {not_one_line}", "rain.csv")
  })
}

// Other refusals and exit codes.

test "a fault in the roll refuses the run" with scenarios {
  (roll, start): (Text, Str) = each(
    (three_farms + "f1,Gooty,1,\n", "roll: line 5: this farm"),
    (three_farms.replace("0.4047", "0"), "roll: line 4: area_ha"),
    (three_farms.replace("7000", "-1"), "roll: line 4: paid"),
    (three_farms.replace("7000", "1.005"), "roll: line 4: paid"),
    ("farm,station,area_ha\nF1,Kadiri,1.5\n", "roll: line 1: there is no column named paid"),
  )
  with_tool(() => expect_refused(run_roll(roll, rain()), start, "farms.csv"))
}

test "a fault in the readings that is no station's own refuses the run" with scenarios {
  (readings, start): (Text, Str) = each(
    (rain() + ",2026-08-20,0,0\n", "readings: line 144: station can't be blank"),
    (example_readings, "readings: line 1: there is no column named station"),
  )
  with_tool(() => expect_refused(run_roll(three_farms, readings), start, "rain.csv"))
}

test "the policy's fault is reported before the roll's, and that before the readings'"
    with scenarios {
  roll = one_farm.replace("1.5", "0")
  readings = kadiri() + ",2026-08-20,0,0\n"
  with_tool(() => {
    expect_refused(run_roll(roll, readings), "roll: line 2: area_ha", "farms.csv")

    set_minimum("-1")
    expect run_roll(roll, readings) == CommandResult {
      exit_code: 1,
      stderr: "monsoon: policy: \"minimum_payout\": must be 0 to 100000000\n",
    }
  })
}

test "a run takes either a roll that can be read, or an area" with scenarios {
  with_tool(() => {
    refusal = CommandResult {
      exit_code: 2,
      stderr: "monsoon: either --area or --roll is needed, but not both (see --help)\n",
    }

    expect run_roll(three_farms, rain(), "--area 1.5") == refusal
    expect run_command("policy rain.csv") == refusal
    expect run_command("policy rain.csv --roll x")
      == CommandResult { exit_code: 2, stderr: "monsoon: \"x\": no such file or folder\n" }
  })
}

test "--farm without a roll is a bad option" with scenarios {
  with_tool(() => {
    write_file("rain.csv", example_readings)
    expect run_command("policy rain.csv --area 1.5 --farm F1")
      == CommandResult { exit_code: 2, stderr: "monsoon: --farm needs --roll (see --help)\n" }
    expect run_command("policy rain.csv --farm F1").exit_code == 2
  })
}

test "a register that can't be written exits with 3, even if a station is held" with scenarios {
  with_tool(() => {
    expect run_roll(three_farms, misread_rain()).exit_code == 4
    process = start_command("policy rain.csv --roll farms.csv")
    process.close_output()
    expect process.wait_for_exit(1m) == 3
  })
}
