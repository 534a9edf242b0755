// A policy is accepted just when some weather would meet each of its terms. These tests find out
// what can be met by settling the driest and wettest seasons, and not from the rules for refusing.
import json
import ./downpours { DownpourCover }
import ./dry_spells { DrySpellCover }
import ./gauges { Readings, Report, days_from, measured_rain }
import ./phases { Phase, PhaseStatement }
import ./policy { Policy, parse_policy }
import ./samples
import ./scales { Band, Step }
import ./season { settle }
import ./shortfall { ShortfallCover }
import ./sowing { SowingRule }
import ./units { Mm }

// A drawn policy whose phases have all three covers, with scales that cite any event at all.
fn open_terms(seed: u32) -> Policy {
  terms = samples.draw(seed).terms
  scale: List<Band> = [Band { from_mm: 0, pay: 1 }]
  phases = terms.phases.map(phase => Phase {
    ..phase,
    shortfall: ShortfallCover { need_mm: max(phase.shortfall?.need_mm else 0, 0.01), scale },
    dry_spell: DrySpellCover { pays: :worst, scale: [Step { from_days: 1, pay: 1 }] },
    downpour: DownpourCover { over_days: phase.downpour?.over_days else 1, pays: :worst, scale },
  })

  Policy { ..terms, phases }
}

fn every_day(terms: Policy, depth: Mm) -> Readings {
  last = terms.sowing.closes.plus_days(100) else panic("tests stay near 2026")
  Map.of(terms.sowing.opens.through(last), date => (date, Report { main: depth, backup: none }))
}

fn phases_under(terms: Policy, depth: Mm) -> List<PhaseStatement> {
  settle(terms, every_day(terms, depth), 1).phases
}

// Why the policy is refused once this JSON is typed at this path, or none if it's accepted.
fn refusal_with(terms: Policy, path: [Str], typed: Str) -> Text? {
  var file = json.parse(json.encode(terms)).tree()
  expect file.put_at(path, json.parse(typed).tree())
  _ = parse_policy(file.json()) catch e { return "{e}" }
  none
}

fn row(field: Str, from: Str) -> Text { "\{\"{field}\": {from}, \"pay\": 1}" }

// The scale may end at `most`. With a row at `beyond`, or no row, the phase and cover are named.
fn expect_limit(terms: Policy, at: Int, cover: Str, field: Str, most: Str, beyond: Str) {
  position = "{at}"
  path: [Str] = ["phases", position, cover, "scale"]
  expect refusal_with(terms, path, "[{row(field, most)}]") is none
  for rows in ["", row(field, beyond), "{row(field, most)}, {row(field, beyond)}"] {
    message = refusal_with(terms, path, "[{rows}]") else "accepted"
    expect message.contains("phases[{at}]") and message.contains(cover)
  }
}

test "a shortfall scale goes as far as a total drought does" (seed: u32) {
  terms = open_terms(seed)
  for at, phase in phases_under(terms, 0) {
    most = phase.shortfall?.short_mm else panic("every phase has the cover")
    expect_limit(terms, at, "shortfall", "from_mm", "{most}", "{most + 0.01}")
  }
}

test "a dry spell scale goes as far as a total drought does" (seed: u32) {
  terms = open_terms(seed)
  for at, phase in phases_under(terms, 0) {
    most = phase.dry_spells[0].days.size
    expect_limit(terms, at, "dry_spell", "from_days", "{most}", "{most + 1}")
  }
}

test "a downpour scale goes as far as the heaviest valid readings do" (seed: u32) {
  terms = open_terms(seed)
  for at, phase in phases_under(terms, terms.max_daily_mm) {
    most = measured_rain(phase.downpours[0].days)
    expect_limit(terms, at, "downpour", "from_mm", "{most}", "{most + 0.01}")
  }
}

test "sowing rain is accepted just when the heaviest valid readings would bring it" (seed: u32) {
  terms = open_terms(seed)
  rule = terms.sowing
  flood = every_day(terms, terms.max_daily_mm)
  window = days_from(flood, rule.opens.day_number(), rule.window_days(), terms.max_daily_mm)
  for days in 1..=8 {
    for rain_mm in [terms.max_daily_mm * days, terms.max_daily_mm * days + 0.01] {
      comes = SowingRule { ..rule, rain_mm }.find(window).rain is not none
      expect (refusal_with(terms, ["sowing", "rain_mm"], "{rain_mm}") is none) == comes
    }
  }
}
