// Turns daily rain gauge readings into a crop insurance payout. This is all that callers can use.

pub module

import json
import ./src/downpours
import ./src/dry_spells
import ./src/events
import ./src/gauge_csv
import ./src/gauges
import ./src/names
import ./src/phases
import ./src/policy
import ./src/register
import ./src/register_text
import ./src/roll
import ./src/scales
import ./src/season
import ./src/shortfall
import ./src/sowing
import ./src/statement_text
import ./src/statements
import ./src/units

// Reads a policy from JSON.
pub fn parse_policy(text: Str) -> Policy fails json.Error { policy.parse_policy(text) }

// Reads CSV with the columns date, main_mm and backup_mm.
pub fn parse_readings(text: Str) -> Readings fails ReadingsError { gauge_csv.parse_readings(text) }

// Reads CSV with those columns and station. A bad date or reading makes only its station faulty.
pub fn parse_stations(text: Str) -> Stations fails ReadingsError { gauge_csv.parse_stations(text) }

// The key that a station has in Stations, whatever its capitals and spacing.
pub fn name_key(name: Str) -> NameKey { names.name_key(name) }

// Reads CSV with the columns farm, station, area_ha and paid.
pub fn parse_roll(text: Str) -> Roll fails RollError { roll.parse_roll(text) }

// Works out a season's payout for an area in hectares, and the days behind each payment.
pub fn settle(terms: Policy, readings: Readings, area: Area) -> Statement {
  // Callers get all that's proved in src/season.stet.
  claim result == season.settle(terms, readings, area)
  claim never panics
  claim terminates

  season.settle(terms, readings, area)
}

// Whether a statement names a day with no reading, so that its payout may still go up or down.
pub fn is_provisional(statement: Statement) -> Bool {
  claim result == statement.is_provisional()

  statement.is_provisional()
}

// The part of a statement's payout that stands, whatever is supplied for its missing days.
pub fn assured(statement: Statement) -> Amount {
  claim result == statement.assured()

  statement.assured()
}

// Writes a statement for a person to read.
pub fn describe(statement: Statement) -> Text {
  claim never panics

  statement_text.describe(statement)
}

// Settles each farm from its own station's readings, and works out what it's to be paid now.
pub fn settle_roll(terms: Policy, stations: Stations, farms: Roll) -> Register {
  // Callers get all that's proved in src/register.stet.
  claim result == register.settle_roll(terms, stations, farms)

  register.settle_roll(terms, stations, farms)
}

// The statement behind a farm's row, which is what `settle` gives for its station and area.
pub fn settle_farm(terms: Policy, stations: Stations, farm: Farm) -> Statement fails Hold {
  register.settle_farm(terms, stations, farm)
}

// The same, for the farm with this name. It searches the roll, so for many farms use `settle_farm`.
pub fn farm_statement(terms: Policy, stations: Stations, farms: Roll, name: Str) -> Statement
    fails NoStatement {
  register.farm_statement(terms, stations, farms, name)
}

// Writes a register as CSV, which `parse_roll` can read as the next roll.
pub fn register_csv(settled: Register) -> Text { register_text.register_csv(settled) }

// Writes a register's rows and their total as JSON.
pub fn register_json(settled: Register) -> Text { register_text.register_json(settled) }

// Writes a line such as "3 farms, Rs 24,281.25 to pay now".
pub fn describe_total(settled: Register) -> Text { register_text.describe_total(settled) }

// A policy's terms.
pub type Policy = policy.Policy
pub type Phases = policy.Phases
pub type SowingRule = sowing.SowingRule
pub type Phase = phases.Phase
pub type ShortfallCover = shortfall.ShortfallCover
pub type DrySpellCover = dry_spells.DrySpellCover
pub type DownpourCover = downpours.DownpourCover
pub type Pays = events.Pays
pub type RainScale = scales.RainScale
pub type Band = scales.Band
pub type DayScale = scales.DayScale
pub type Step = scales.Step

// What the gauges reported.
pub type Readings = gauges.Readings
pub type Report = gauges.Report
pub type Stations = gauge_csv.Stations
pub type Station = gauge_csv.Station
pub type NameKey = names.NameKey
pub type ReadingsError = gauge_csv.ReadingsError
pub type Reason = gauge_csv.Reason
pub type Column = gauge_csv.Column

// A statement.
pub type Statement = statements.Statement
pub type Sowing = sowing.Sowing
pub type PhaseStatement = phases.PhaseStatement
pub type Shortfall = shortfall.Shortfall
pub type Event = events.Event
pub type Period = gauges.Period
pub type Day = gauges.Day
pub type Rain = gauges.Rain

// A roll of farms.
pub type Roll = roll.Roll
pub type Farm = roll.Farm
pub type Name = names.Name
pub type RollError = roll.RollError
pub type RollReason = roll.RollReason
pub type RollColumn = roll.RollColumn

// A register.
pub type Register = register.Register
pub type Entry = register.Entry
pub type Status = register.Status
pub type Hold = register.Hold
pub type NoStatement = register.NoStatement

// Units.
pub type Mm = units.Mm
pub type Depth = units.Depth
pub type TotalDepth = units.TotalDepth
pub type DayCount = units.DayCount
pub type Rupees = units.Rupees
pub type Amount = units.Amount
pub type PolicyAmount = units.PolicyAmount
pub type Rate = units.Rate
pub type Hectares = units.Hectares
pub type Area = units.Area
