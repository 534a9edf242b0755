// Writes a statement for a person to read.
import printf
import time { Date }
import ./gauges { Day, backup_dates, measured_rain, missing_dates }
import ./phases { PhaseStatement }
import ./shortfall { Shortfall }
import ./sowing { Sowing }
import ./statements { Statement }
import ./units { Mm, Rupees }

pub fn describe(statement: Statement) -> Text {
  // This includes a statement that didn't come from `settle`, such as one read from JSON.
  claim never panics

  area = "{statement.area_ha.text().without_trailing_zeros()} ha"
  var out = "{printf.replace_control_chars(statement.policy)}\n"
  out += "{area}, insured for Rs {money(statement.sum_insured)}\n\n"
  out += describe_sowing(statement.sowing)
  for phase in statement.phases { out += "\n{describe_phase(phase)}" }

  out += "\n{row("Season total", money(statement.due_per_ha))}"
  if statement.paid_per_ha < statement.due_per_ha {
    out += row("Capped at", money(statement.paid_per_ha))
  }

  out += "\n"
  if statement.top_up > 0 {
    earned = statement.payout - statement.top_up
    out += "Small payout of Rs {money(earned)}, topped up by Rs {money(statement.top_up)}\n"
  }

  payout = "for {area}: Rs {money(statement.payout)}"
  if not statement.is_provisional() { return out + "Payout {payout}\n" }
  gaps = statement.missing_day_count().with_noun("day has", "days have")
  out + "Provisional payout {payout} ({gaps} no reading)\n"
}

fn describe_sowing(sown: Sowing) -> Text {
  if sown.rain is some(days) {
    "Sowing rain of {mm(measured_rain(days))}, {period(days)}\n"
      + note("Backup gauge", sown.backup else backup_dates(days))
      + note("Sowing may have been earlier. No reading", sown.missing)
  } else {
    "No sowing rain was measured by {sown.date}, so the phases start the next day\n"
      + note("Backup gauge", sown.backup else [])
      + note("Sowing rain may have been missed. No reading", sown.missing)
  }
}

fn describe_phase(phase: PhaseStatement) -> Text {
  var out = row("{printf.replace_control_chars(phase.name)}, {period(phase.days)}", "Rs per ha")
  out += note("Backup gauge", backup_dates(phase.days))
  out += note("No reading", missing_dates(phase.days))
  if phase.shortfall is some(short) { out += describe_shortfall(short, phase.days) }

  for spell in phase.dry_spells {
    length = spell.days.size.with_noun("day", "days")
    out += row("  Dry spell of {length}, {period(spell.days)}", money(spell.due_per_ha))
  }

  for burst in phase.downpours {
    depth = mm(measured_rain(burst.days))
    out += row("  Downpour of {depth}, {period(burst.days)}", money(burst.due_per_ha))
  }

  out += row("  Phase total", money(phase.due_per_ha))
  if phase.paid_per_ha < phase.due_per_ha { out += row("  Capped at", money(phase.paid_per_ha)) }
  out
}

fn describe_shortfall(short: Shortfall, days: [Day]) -> Text {
  label: Text = if short.short_mm == 0 {
    "No shortfall"
  } else {
    "Shortfall of {mm(short.short_mm)}, {period(days)}"
  }

  var out = row("  {label}", money(short.due_per_ha))
  out += "    {mm(short.need_mm)} needed, {mm(short.measured_mm)} measured"
  if short.credited_mm > 0 {
    out += ", {mm(short.credited_mm)} credited for missing readings"
  }

  out + "\n"
}

fn row(label: Str, amount: Str) -> Text { "{label.pad_end(60)} {amount.pad_start(11)}\n" }

// A line that lists these dates, with each unbroken run as a range. It's empty if there are none.
fn note(label: Str, dates: [Date]) -> Text {
  var ranges = List<Text>(), start = 0
  for at, date in dates {
    if dates.get(at + 1) is some(next) and time.days_between(date, next) == 1 { continue }
    ranges.push(date_range(dates[start], date))
    start = at + 1
  }

  if ranges.is_empty() { "" } else { "  {label}: {ranges.join(", ")}\n" }
}

fn period(days: [Day]) -> Text { date_range(days[0].date, days[days.size - 1].date) }

fn date_range(first: Date, last: Date) -> Text {
  if first == last { "{first}" } else { "{first} to {last}" }
}

fn mm(depth: Mm) -> Text { "{depth.text().without_trailing_zeros()} mm" }

fn money(amount: Rupees) -> Text { amount.text().with_commas() }
