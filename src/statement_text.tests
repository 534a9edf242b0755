import json
import ./examples { example_policy, example_readings, example_statement }
import ./farm_amounts { for_area }
import ./gauge_csv { parse_readings }
import ./gauges { Readings, Report }
import ./helpers { june }
import ./policy { Policy, parse_policy }
import ./samples
import ./season { settle }
import ./units { Hectares }

test "the example's statement is as it was worked out by hand" {
  expect describe(settle(parse_policy(example_policy), parse_readings(example_readings), 1.5))
    == example_statement
}

test "a cap is shown where it cuts a payment" {
  drought = Map.of(june(1).through(june(120)), date => (date, Report { main: 0, backup: none }))
  terms = Policy { ..parse_policy(example_policy), season_cap_per_ha: 15_000 }
  text = describe(settle(terms, drought, 2)).words().list().join(" ")
  expect text.contains("Phase total 17,000.00 Capped at 12,000.00")
  expect text.ends_with("Season total 20,000.00 Capped at 15,000.00 Payout for 2 ha: Rs 30,000.00")
}

test "a sowing date that rests on missing readings says so" {
  lines =
    describe(settle(parse_policy(example_policy), Readings(), 1)).lines().map(line => Text(line))
  expect lines[3] == "No sowing rain was measured by 2026-06-30, so the phases start the next day"
  expect lines[4] == "  Sowing rain may have been missed. No reading: 2026-06-10 to 2026-06-30"
}

test "a missing reading on the sowing window's last day isn't shown as a dry day" {
  var drought = Map.of(june(1).through(june(120)), date => (date, Report { main: 0, backup: none }))
  drought[june(30)] = Report { main: none, backup: none }
  expect describe(settle(parse_policy(example_policy), drought, 1))
    .contains("No reading: 2026-06-30")
}

test "a name can't add a line to the statement" {
  terms = Policy { ..parse_policy(example_policy), name: "A\nPayout\nProvisional payout" }
  text = describe(settle(terms, Readings(), 1))
  expect text.count("\nPayout") == 0 and text.count("\nProvisional payout") == 1
}

test "dates in a row are listed as a range" {
  expect note("Days", [june(1), june(30), june(31), june(33)])
    == "  Days: 2026-06-01, 2026-06-30 to 2026-07-01, 2026-07-03\n"
}

// What a reader gets from a line: its words, its numbers in hundredths, and every date that it
// names.
data Line { words: Text, numbers: List<Int> = [], dates: List<Date> = [] }

fn read_line(text: Str) -> Line {
  var words = List<Text>(), numbers = List<Int>(), dates = List<Date>(), in_range = false
  for word in text.replace(",", "").words() {
    if Date.parse(word) is some(date) {
      if in_range and dates.pop() is some(first) {
        dates += first.through(date)
      } else {
        dates.push(date)
      }
    } else if Rupees.read(word) is some(number) {
      numbers.push(number.units)
    } else if word != "to" {
      words.push(word)
    }

    in_range = word == "to"
  }

  Line { words: words.join(" "), numbers, dates }
}

fn dates_of(days: [Day]) -> List<Date> { days.map(day => day.date) }

fn rain_of(days: [Day]) -> Int { days.sum(day => day.rain.depth()?.units else 0) }

fn listing(words: Str, dates: [Date]) -> List<Line> {
  if dates.is_empty() { [] } else { [Line { words, dates }] }
}

fn backup_listing(days: [Day]) -> List<Line> {
  listing("Backup gauge:", dates_of(days.filter(day => day.rain is :backup(_))))
}

fn total_lines(words: Str, due: Rupees, paid: Rupees) -> List<Line> {
  var lines: List<Line> = [Line { words, numbers: [due.units] }]
  if paid != due {
    lines.push(Line { words: "Capped at", numbers: [paid.units] })
  }

  lines
}

fn sowing_lines(sown: Sowing) -> List<Line> {
  backup = listing("Backup gauge:", sown.backup else panic("a new statement has the list"))
  var lines = List<Line>()
  if sown.rain is some(days) {
    lines.push(Line { words: "Sowing rain of mm", numbers: [rain_of(days)], dates: dates_of(days) })
    lines += backup
    lines += listing("Sowing may have been earlier. No reading:", sown.missing)
  } else {
    words = "No sowing rain was measured by so the phases start the next day"
    lines.push(Line { words, dates: [sown.date] })
    lines += backup
    lines += listing("Sowing rain may have been missed. No reading:", sown.missing)
  }

  lines
}

fn shortfall_lines(short: Shortfall, days: [Day]) -> List<Line> {
  var working = Line {
    words: "mm needed mm measured",
    numbers: [short.need_mm.units, short.measured_mm.units],
  }

  if days.any(day => day.rain is :missing) {
    working.words += " mm credited for missing readings"
    working.numbers.push(short.credited_mm.units)
  }

  if short.short_mm == 0 {
    return [Line { words: "No shortfall", numbers: [0] }, working]
  }

  numbers: List<Int> = [short.short_mm.units, short.due_per_ha.units]
  [Line { words: "Shortfall of mm", numbers, dates: dates_of(days) }, working]
}

fn phase_lines(phase: PhaseStatement, number: Int) -> List<Line> {
  var lines: List<Line> = [
    Line { words: "Phase Rs per ha", numbers: [100 * number], dates: dates_of(phase.days) },
  ]
  lines += backup_listing(phase.days)
  lines += listing("No reading:", dates_of(phase.days.filter(day => day.rain is :missing)))
  if phase.shortfall is some(short) { lines += shortfall_lines(short, phase.days) }

  lines += phase.dry_spells.map(spell => Line {
    words: if spell.days.size == 1 { "Dry spell of day" } else { "Dry spell of days" },
    numbers: [100 * spell.days.size, spell.due_per_ha.units],
    dates: dates_of(spell.days),
  })

  lines += phase.downpours.map(burst => Line {
    words: "Downpour of mm",
    numbers: [rain_of(burst.days), burst.due_per_ha.units],
    dates: dates_of(burst.days),
  })

  lines + total_lines("Phase total", phase.due_per_ha, phase.paid_per_ha)
}

test "the text gives every payment with its days, and nothing else" (seed: u32) {
  sample = samples.draw(seed)
  statement = settle(sample.terms, sample.readings, sample.area)
  text = describe(statement)
  lines = text.lines().filter(line => not line.is_empty())

  var body = sowing_lines(statement.sowing)
  for at, phase in statement.phases { body += phase_lines(phase, at + 1) }
  body += total_lines("Season total", statement.due_per_ha, statement.paid_per_ha)
  earned = for_area(statement.paid_per_ha, sample.area)
  if statement.payout != earned {
    numbers: List<Int> = [earned.units, statement.payout.units - earned.units]
    body.push(Line { words: "Small payout of Rs topped up by Rs", numbers })
  }

  expect lines[2..lines.size - 1].map(line => read_line(line)) == body

  (area, insured) = lines[1].cut_text(" ha, insured for Rs ")
  expect Hectares.read(area) == sample.area
  expect read_line(insured else "").numbers == [statement.sum_insured.units]

  // The last line counts the days that the lines above it name as missing.
  gaps = body.filter(line => line.words.ends_with("No reading:")).sum(line => line.dates.size)
  last = lines[lines.size - 1]
  payout = if gaps == 0 {
    last.strip_prefix("Payout for {area} ha: Rs ")
  } else {
    ending = " ({gaps} {if gaps == 1 { "day has" } else { "days have" }} no reading)"
    last.strip_prefix("Provisional payout for {area} ha: Rs ")?.strip_suffix(ending)
  }

  expect read_line(payout else "").numbers == [statement.payout.units]
}

test "a statement reads as final just when no late reading could change it" (seed: u32) {
  sample = samples.draw(seed)
  depth: Mm = each(0, sample.terms.max_daily_mm)
  late = sample.with_gaps_filled(() => depth)
  text = describe(settle(sample.terms, sample.readings, sample.area))
  expect text.contains("\nPayout for ")
    == (describe(settle(sample.terms, late, sample.area)) == text)
}

test "the text names every day of the season that the backup supplied, once" (seed: u32) {
  sample = samples.draw(seed)
  statement = settle(sample.terms, sample.readings, sample.area)
  last = statement.sowing.date.plus_days(sample.terms.phases.sum(phase => Int(phase.days)))
    else panic("tests stay near 2026")
  supplied = sample.terms.sowing.opens.through(last)
    .filter(date => gauges.rain_on(sample.readings, date, sample.terms.max_daily_mm) is :backup(_))

  text = describe(each(statement, json.decode_strict<Statement>(json.encode(statement))))
  listings = text.lines().filter(line => line.starts_with("  Backup gauge: "))
  expect listings.flat_map(line => read_line(line).dates) == supplied
}
