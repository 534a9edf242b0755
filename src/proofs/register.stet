part of register

// A station's readings, or none if it's held.
spec fn readings_at(stations: Stations, key: NameKey) -> Readings? {
  if stations.get(key) is some(:readable(readings)) and not readings.is_empty() {
    readings
  } else {
    none
  }
}

spec fn Entry.pays_what_is_assured(self, farm: Farm) -> Bool {
  @farm == farm.name
    and @station == farm.station
    and @area_ha == farm.area_ha
    and @paid_before == farm.paid
    and @pay_now.units == max(@assured.units - farm.paid.units, 0)
    and @paid.units == farm.paid.units + @pay_now.units
}

spec fn Entry.follows(self, statement: Statement) -> Bool {
  @payout == statement.payout
    and @assured == statement.assured()
    and if statement.is_provisional() {
      @status is :provisional and @overpaid == 0
    } else {
      @status is :final and @overpaid.units == max(@paid_before.units - statement.payout.units, 0)
    }
}

spec fn Entry.is_held(self) -> Bool {
  @status is :held and @payout is none and @assured == 0 and @overpaid == 0
}

// Every figure in a row is what the farm's own statement gives.
pub proof fn row_follows_own_statement(terms: Policy, stations: Stations, farm: Farm) {
  spec entry = entry_for(terms, farm, rates_at(terms, stations, name_key(farm.station)))
  claim entry.pays_what_is_assured(farm)
  claim if readings_at(stations, name_key(farm.station)) is some(readings) {
    entry.follows(settle(terms, readings, farm.area_ha))
  } else {
    entry.is_held()
  }

  if readings_at(stations, name_key(farm.station)) is some(readings) {
    // The rates came from a statement for 1 ha, but they're the same for the farm's own area.
    season.area_changes_no_rate(terms, readings, 1, farm.area_ha)
  }
}

// `last` is the station's readings once more of its missing days are supplied. A farm that hasn't
// had more than they'll pay, such as an unpaid one, still hasn't after this register. So the same
// goes for each register in turn, and a final one leaves it with exactly that payout.
pub proof fn farm_is_never_overpaid(terms: Policy, stations: Stations, farm: Farm, last: Readings) {
  require if readings_at(stations, name_key(farm.station)) is some(readings) {
    season.only_fills_gaps(terms, readings, last)
  }

  spec due = settle(terms, last, farm.area_ha).payout
  spec entry = entry_for(terms, farm, rates_at(terms, stations, name_key(farm.station)))
  claim if farm.paid <= due {
    entry.paid <= due and entry.overpaid == 0 and (entry.status is not :final or entry.paid == due)
  }

  row_follows_own_statement(terms, stations, farm)
  if readings_at(stations, name_key(farm.station)) is some(readings) {
    season.assured_stands(terms, readings, last, farm.area_ha)
  }
}
