// Writes a register as CSV or JSON, and its total for a person to read.
import csv
import json { Json }
import ./register { Entry, Register }

const header: List<Text> = [
  "farm", "station", "area_ha", "status", "payout", "assured", "paid_before", "pay_now", "paid",
  "overpaid",
]

// No name is marked for a spreadsheet, since the register has to read back as the next roll.
pub fn register_csv(settled: Register) -> Text {
  var out = csv.Writer.for_programs(',', line_ending: :lf)
  out.write_row(header)
  for entry in settled.farms {
    out.write_row([
      entry.farm,
      entry.station,
      entry.area_ha.text().without_trailing_zeros(),
      entry.status.name,
      entry.payout.map(payout => payout.text()) else "",
      entry.assured.text(),
      entry.paid_before.text(),
      entry.pay_now.text(),
      entry.paid.text(),
      entry.overpaid.text(),
    ])
  }

  out.take_text()
}

data JsonRegister is Json { farms: List<Entry>, pay_now: json.Number }

pub fn register_json(settled: Register) -> Text {
  pay_now = json.Number.of(total(settled)) else panic("a total is digits and a point")
  json.encode(JsonRegister { farms: settled.farms, pay_now })
}

pub fn describe_total(settled: Register) -> Text {
  "{settled.farms.size.with_noun("farm", "farms")}, Rs {total(settled).with_commas()} to pay now"
}

fn total(settled: Register) -> Text {
  paise = settled.paise_to_pay()
  "{paise / 100}.{Int(paise % 100).zero_pad(2)}"
}
