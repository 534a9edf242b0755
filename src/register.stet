// Settles a roll of farms, and works out what each is to be paid now.
import json { Json }
import ./gauge_csv { ReadingsError, Stations }
import ./names { Name, NameKey, name_key }
import ./policy { Policy }
import ./roll { Farm, Roll }
import ./season { Statement, for_area, settle }
import ./units { Amount, Area, Rate }

pub data Register {
  farms: List<Entry>,  // These are in the roll's order.
  held: List<Hold>,    // Each held station that a farm uses is here once.
}

pub type Status = final | provisional | held

// One farm's row.
pub data Entry {
  farm: Name,
  station: Name,
  area_ha: Area,
  status: Status,
  payout: Amount?,  // It's none if the farm is held.
  assured: Amount,
  paid_before: Amount,
  pay_now: Amount,
  paid: Amount,
  overpaid: Amount,
}

Entry is Json { writes_null = true }

// A station whose farms can't be settled. It has no `fault` if it has no rows.
pub data Hold { station: Text, fault: ReadingsError? }

Hold is Shown {
  fn text(self) -> Text {
    why: Text = if @fault is some(fault) { "{fault}" } else { "there are no rows for it" }
    "station {@station} is held: readings: {why}"
  }
}

// This is an i128, since a few farms of the largest area would overflow Rupees.
pub fn Register.paise_to_pay(self) -> i128 { @farms.sum(entry => i128(entry.pay_now.units)) }

// What a station's readings give each hectare around it.
data Rates { is_provisional: Bool, payout: Rate, assured: Rate }

pub fn settle_roll(terms: Policy, stations: Stations, farms: Roll) -> Register {
  // Each station is settled once, however many farms it has.
  var settled = Map<NameKey, Rates?>(), entries = List<Entry>(), held = List<Hold>()
  for farm in farms {
    key = name_key(farm.station)
    if not settled.has(key) {
      settled[key] = rates_at(terms, stations, key)
      if settled[key] is none { held.push(hold_on(stations, farm)) }
    }

    entries.push(entry_for(farm, settled[key]))
  }

  Register { farms: entries, held }
}

pub type NoStatement = unknown_farm | held(Hold)

NoStatement is Shown {
  fn text(self) -> Text {
    match self {
      :unknown_farm => "it isn't on the roll"
      :held(hold) => "{hold}"
    }
  }
}

// The statement behind one farm's row.
pub fn farm_statement(terms: Policy, stations: Stations, farms: Roll, name: Str) -> Statement {
  key = name_key(name)
  farm =
    farms.first_where(listed => name_key(listed.name) == key) else fail NoStatement.unknown_farm
  statement_at(terms, stations, name_key(farm.station), farm.area_ha)
    else fail NoStatement.held(hold_on(stations, farm))
}

// It's none if the station is held.
fn statement_at(terms: Policy, stations: Stations, key: NameKey, area: Area) -> Statement? {
  :readable(readings) = try stations.get(key) else return none
  if readings.is_empty() { none } else { settle(terms, readings, area) }
}

fn rates_at(terms: Policy, stations: Stations, key: NameKey) -> Rates? {
  statement = try statement_at(terms, stations, key, 1)
  Rates {
    is_provisional: statement.is_provisional(),
    payout: statement.paid_per_ha,
    assured: statement.assured_per_ha(),
  }
}

fn hold_on(stations: Stations, farm: Farm) -> Hold {
  if stations.get(name_key(farm.station)) is some(:faulty(name, fault)) {
    Hold { station: name, fault }
  } else {
    Hold { station: farm.station, fault: none }
  }
}

fn entry_for(farm: Farm, rates: Rates?) -> Entry {
  status: Status = match rates {
    some(found) => if found.is_provisional { :provisional } else { :final }
    none => :held
  }

  payout = rates.map(found => for_area(found.payout, farm.area_ha))
  assured = rates.map(found => for_area(found.assured, farm.area_ha)) else 0
  pay_now = max(assured - farm.paid, 0)
  Entry {
    farm: farm.name,
    station: farm.station,
    area_ha: farm.area_ha,
    status,
    payout,
    assured,
    paid_before: farm.paid,
    pay_now,
    paid: farm.paid + pay_now,
    overpaid: if status is :final and payout is some(due) { max(farm.paid - due, 0) } else { 0 },
  }
}
