import random
import ./gauge_csv { Station }
import ./samples
import ./units { Hectares, Mm, Rupees }

// Half of the late readings are of no rain.
fn late_depth(terms: Policy, edit rng: random.Rng) -> Mm {
  Mm.units(if rng.chance(0.5) { 0 } else { rng.between(0, terms.max_daily_mm.units) })
}

// A farm's row as README.md describes it, from the farm's own statement and with no other in sight.
fn model_entry(terms: Policy, readings: Readings?, farm: Farm) -> Entry {
  held = Entry {
    farm: farm.name,
    station: farm.station,
    area_ha: farm.area_ha,
    status: :held,
    payout: none,
    assured: 0,
    paid_before: farm.paid,
    pay_now: 0,
    paid: farm.paid,
    overpaid: 0,
  }

  statement = settle(terms, readings else return held, farm.area_ha)
  var entry = Entry { ..held, payout: statement.payout, assured: statement.assured() }
  entry.status = if statement.is_provisional() { :provisional } else { :final }
  if farm.paid < entry.assured {
    entry.pay_now = entry.assured - farm.paid
    entry.paid = entry.assured
  }

  if entry.status is :final and farm.paid > statement.payout {
    entry.overpaid = farm.paid - statement.payout
  }

  entry
}

type Place = gappy | complete | faulty | empty | absent

test "each farm is settled as it would be alone" (seed: u32, places: List<Place>) {
  sample = samples.draw(seed)
  var rng = random.new(seed)
  full = sample.with_gaps_filled(() => late_depth(sample.terms, edit rng))
  fault = ReadingsError { line: 7, reason: :bad_date }
  stations = Map.of_pairs([
    (name_key("Gappy"), Station.readable(sample.readings)),
    (name_key("Complete"), Station.readable(full)),
    (name_key("Faulty"), Station.faulty(name: "Faulty", fault)),
    (name_key("Empty"), Station.readable(Readings())),
  ])

  var farms = List<Farm>(), expected = List<Entry>(), holds = List<Hold>()
  for at, place in places {
    station: Text = if places[..at].has(place) { place.name.upper_ascii() } else { place.name }
    readings: Readings? = match place {
      :gappy => sample.readings
      :complete => full
      :faulty | :empty | :absent => none
    }

    // What was paid is often the assured amount, or a paisa beside it.
    var farm = Farm { name: "F{at}", station, area_ha: Hectares.units(rng.between(1, 50_000)) }
    near = model_entry(sample.terms, readings, farm).assured.units * rng.between(0, 2)
    farm.paid = Rupees.units(max(near + rng.between(-1, 1), 0))
    farms.push(farm)
    expected.push(model_entry(sample.terms, readings, farm))
    if place is :faulty { holds.push_unique(Hold { station: "Faulty", fault }) }
    if place is :empty | :absent { holds.push_unique(Hold { station: place.name, fault: none }) }
  }

  settled = settle_roll(sample.terms, stations, farms)
  expect settled == Register { farms: expected, held: holds }
  expect settled.paise_to_pay() == expected.sum(entry => entry.pay_now.units)
  for at, entry in settled.farms {
    statement = farm_statement(sample.terms, stations, farms, entry.farm) catch e {
      expect entry.status is :held and e is :held(_)
      expect settle_farm(sample.terms, stations, farms[at]) fails Hold { .. }
      continue
    }

    expect entry.payout == statement.payout and entry.assured == statement.assured()
    expect settle_farm(sample.terms, stations, farms[at]) == statement
  }
}

test "as missing readings arrive, a farm is paid just its final payout" (seed: u32) {
  sample = samples.draw(seed)
  var rng = random.new(seed)
  full = sample.with_gaps_filled(() => late_depth(sample.terms, edit rng))
  due = settle(sample.terms, full, sample.area).payout
  var dates = full.keys(), readings = Readings(), sent: Rupees = 0
  var farm = Farm { name: "F1", station: "A", area_ha: sample.area }
  rng.shuffle(edit dates)
  for date in dates {
    readings[date] = full[date]
    stations = Map.of_pairs([(name_key("A"), Station.readable(readings))])
    entry = settle_roll(sample.terms, stations, [farm]).farms[0]
    sent += entry.pay_now
    expect sent <= due and entry.overpaid == 0
    farm.paid = entry.paid
  }

  expect sent == due and farm.paid == due
}
