// Settles a roll of farms, and works out what each is to be paid now.
part proofs/register

import json { Json }
import ./farm_amounts { for_area, minimum_for, topped_up }
import ./gauge_csv { ReadingsError, Stations }
import ./gauges { Readings }
import ./names { Name, NameKey, name_key }
import ./policy { Policy }
import ./roll { Farm, Roll }
import ./season { settle }
import ./statements { Statement }
import ./units { Amount, Area, Rate }

pub data Register {
  farms: List<Entry>,  // These are in the roll's order.
  held: List<Hold>,    // Each held station that a farm uses is here once.
}

pub type Status = final | provisional | held

// One farm's row.
pub data Entry {
  farm: Name,
  station: Name,
  area_ha: Area,
  status: Status,
  payout: Amount?,  // It's none if the farm is held.
  assured: Amount,
  paid_before: Amount,
  pay_now: Amount,
  paid: Amount,
  overpaid: Amount,
}

Entry is Json { writes_null = true }

// A station whose farms can't be settled. It has no `fault` if it has no rows.
pub data Hold { station: Text, fault: ReadingsError? }

Hold is Shown {
  fn text(self) -> Text {
    why: Text = if @fault is some(fault) { "{fault}" } else { "there are no rows for it" }
    "station {@station} is held: readings: {why}"
  }
}

// This is an i128, since a few farms of the largest area would overflow Rupees.
pub fn Register.paise_to_pay(self) -> i128 { @farms.sum(entry => i128(entry.pay_now.units)) }

// What a station's readings give each hectare around it. A held station gives nothing.
data Rates { status: Status, payout: Rate, assured: Rate }

pub fn settle_roll(terms: Policy, stations: Stations, farms: Roll) -> Register {
  // Each farm has one row, in order, which rests on that farm and its own station alone.
  claim result.farms.size == farms.size
  claim every at, entry in result.farms {
    entry == entry_for(terms, farms[at], rates_at(terms, stations, name_key(farms[at].station)))
  }

  // A held farm never goes unreported, and there's no false alarm.
  claim result.held.is_empty() == every entry in result.farms { entry.status is not :held }

  // Each station is settled once, however many farms it has.
  var settled = Map<NameKey, Rates>(), entries = List<Entry>(), held = List<Hold>()
  for at, farm in farms {
    invariant every key, rates in settled { rates == rates_at(terms, stations, key) }
    invariant entries.size == at
    invariant every done, entry in entries {
      entry
        == entry_for(terms, farms[done], rates_at(terms, stations, name_key(farms[done].station)))
    }

    invariant held.is_empty() == every _, rates in settled { rates.status is not :held }
    invariant held.is_empty() == every entry in entries { entry.status is not :held }

    key = name_key(farm.station)
    if not settled.has(key) {
      settled[key] = rates_at(terms, stations, key)
      if settled[key].status is :held { held.push(hold_on(stations, farm)) }
    }

    entries.push(entry_for(terms, farm, settled[key]))
  }

  Register { farms: entries, held }
}

pub type NoStatement = unknown_farm | held(Hold)

NoStatement is Shown {
  fn text(self) -> Text {
    match self {
      :unknown_farm => "it isn't on the roll"
      :held(hold) => "{hold}"
    }
  }
}

// The statement behind a farm's row.
pub fn settle_farm(terms: Policy, stations: Stations, farm: Farm) -> Statement {
  claim if readings_at(stations, name_key(farm.station)) is some(readings) {
    succeeds and result == settle(terms, readings, farm.area_ha)
  } else {
    fails
  }

  statement_at(terms, stations, name_key(farm.station), farm.area_ha)
    else fail hold_on(stations, farm)
}

pub fn farm_statement(terms: Policy, stations: Stations, farms: Roll, name: Str) -> Statement {
  // Only one farm can match, and it's much quicker to find if it's spelled as on the roll.
  key = name_key(name)
  at = farms.find_where(listed => listed.name == name)
    else farms.find_where(listed => name_key(listed.name) == key)
    else fail NoStatement.unknown_farm
  settle_farm(terms, stations, farms[at]) catch hold { fail NoStatement.held(hold) }
}

// It's none if the station is held.
fn statement_at(terms: Policy, stations: Stations, key: NameKey, area: Area) -> Statement? {
  :readable(readings) = try stations.get(key) else return none
  if readings.is_empty() { none } else { settle(terms, readings, area) }
}

fn rates_at(terms: Policy, stations: Stations, key: NameKey) -> Rates {
  claim if readings_at(stations, key) is some(readings) {
    hectare = settle(terms, readings, 1)
    result.status == (if hectare.is_provisional() { :provisional } else { :final })
      and result.payout == hectare.paid_per_ha
      and result.assured == hectare.assured_per_ha()
  } else {
    result.status is :held and result.assured == 0
  }

  statement = statement_at(terms, stations, key, 1)
    else return Rates { status: :held, payout: 0, assured: 0 }
  Rates {
    status: if statement.is_provisional() { :provisional } else { :final },
    payout: statement.paid_per_ha,
    assured: statement.assured_per_ha(),
  }
}

fn hold_on(stations: Stations, farm: Farm) -> Hold {
  if stations.get(name_key(farm.station)) is some(:faulty(name, fault)) {
    Hold { station: name, fault }
  } else {
    Hold { station: farm.station, fault: none }
  }
}

fn entry_for(terms: Policy, farm: Farm, rates: Rates) -> Entry {
  minimum = minimum_for(terms, farm.area_ha)
  payout = topped_up(for_area(rates.payout, farm.area_ha), minimum)
  assured = topped_up(for_area(rates.assured, farm.area_ha), minimum)
  pay_now = max(assured - farm.paid, 0)
  Entry {
    farm: farm.name,
    station: farm.station,
    area_ha: farm.area_ha,
    status: rates.status,
    payout: if rates.status is :held { none } else { payout },
    assured,
    paid_before: farm.paid,
    pay_now,
    paid: farm.paid + pay_now,
    overpaid: if rates.status is :final { max(farm.paid - payout, 0) } else { 0 },
  }
}
