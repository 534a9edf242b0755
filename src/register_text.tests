import ./names { trimmed }
import ./register { Status }
import ./roll { Farm, parse_roll }
import ./units { Amount }

fn paying(amount: Amount) -> Entry {
  Entry {
    farm: "F1",
    station: "Kadiri",
    area_ha: 10,
    status: :final,
    payout: amount,
    assured: amount,
    paid_before: 0,
    pay_now: amount,
    paid: amount,
    overpaid: 0,
  }
}

fn register_of(take farms: List<Entry>) -> Register { Register { farms, held: [] } }

const two_farms = register_of([
  Entry { ..paying(1234.5), paid_before: 0.45, pay_now: 1234.05 },
  Entry { ..paying(0), farm: "Rao, K.", area_ha: 0.405, status: :held, payout: none },
])

test "an area has no trailing zeros, money has two places, and a held farm has no payout" {
  expect register_csv(two_farms) == """
    farm,station,area_ha,status,payout,assured,paid_before,pay_now,paid,overpaid
    F1,Kadiri,10,final,1234.50,1234.50,0.45,1234.05,1234.50,0.00
    "Rao, K.",Kadiri,0.405,held,,0.00,0.00,0.00,0.00,0.00

    """
}

test "the JSON has the same rows, and their total" {
  expect register_json(two_farms)
    == `{"farms":[{"farm":"F1","station":"Kadiri","area_ha":10.0000,"status":"final",`
      + `"payout":1234.50,"assured":1234.50,"paid_before":0.45,"pay_now":1234.05,"paid":1234.50,`
      + `"overpaid":0.00},{"farm":"Rao, K.","station":"Kadiri","area_ha":0.4050,"status":"held",`
      + `"payout":null,"assured":0.00,"paid_before":0.00,"pay_now":0.00,"paid":0.00,`
      + `"overpaid":0.00}],"pay_now":1234.05}`
}

test "the total counts the farms" {
  expect describe_total(register_of([])) == "0 farms, Rs 0.00 to pay now"
  expect describe_total(register_of([paying(0.05)])) == "1 farm, Rs 0.05 to pay now"
  expect describe_total(two_farms) == "2 farms, Rs 1,234.05 to pay now"
}

test "a total is exact, even of many of the largest payouts" {
  settled = register_of(List.filled(1000, paying(10_000_000_000_000_000)) + [paying(0.01)])
  expect describe_total(settled) == "1,001 farms, Rs 10,000,000,000,000,000,000.01 to pay now"
  expect register_json(settled).ends_with(`"pay_now":10000000000000000000.01}`)
}

test "a register reads back as the next roll" (entry: Entry) {
  expect parse_roll(register_csv(register_of([entry]))) == [
    Farm {
      name: trimmed(entry.farm),
      station: trimmed(entry.station),
      area_ha: entry.area_ha,
      paid: entry.paid,
    },
  ]
}

// What a name may hold that means something in CSV.
table Piece       | written: Str {
  letter          | "F"
  comma           | ","
  quote           | "\""
  line_feed       | "\n"
  carriage_return | "\r"
  byte_order_mark | "\u{feff}"
}

test "any name that a farm can have takes one line, and reads back" (pieces: List<Piece>) {
  name = names.Name.of(pieces.map(piece => piece.written).join("")) else return
  written = register_csv(register_of([Entry { ..paying(1), farm: name, station: name }]))
  expect written.count("\n") == 2 and not written.has('\r')
  expect parse_roll(written) == [Farm { name, station: name, area_ha: 10, paid: 1 }]
}
