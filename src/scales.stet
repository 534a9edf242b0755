// The policy's tables, which turn a measurement into rupees for each hectare. The last row that a
// measurement reaches is the one that applies, and below the first row nothing is due.
part proofs/scales

import ./units { Amount, DayCount, Depth, Rate, TotalDepth }

// Pays `pay` on reaching `from_mm`, and `per_mm` for each millimetre beyond it.
pub data Band { from_mm: Depth, pay: Rate = 0, per_mm: Rate = 0 }

pub type RainScale = List<Band>
  where not it.is_empty(), "must have at least one row",
    bands_rise(it), "must have from_mm rising, and never pay less for more millimetres"

fn bands_rise(bands: [Band]) -> Bool {
  every at in 1..bands.size { bands[at - 1].leads_to(bands[at]) }
}

fn Band.leads_to(self, next: Band) -> Bool {
  @from_mm < next.from_mm and @due(next.from_mm - 0.01) <= next.pay
}

fn Band.due(self, measured: TotalDepth) -> Amount {
  require measured >= @from_mm
  claim result.units == @exact_paise(measured.units)

  @pay
    + (@per_mm.mul(measured - @from_mm, :half_up) else panic("the units' limits keep this small"))
}

spec fn Band.exact_paise(self, hundredths_mm: Int) -> Int {
  @pay.units + (@per_mm.units * (hundredths_mm - @from_mm.units) + 50) / 100
}

// What the table gives, read from its last row upward.
pub spec fn paise_for_rain(scale: [Band], hundredths_mm: Int) -> Int {
  claim result >= 0

  if hundredths_mm <= 0 { return 0 }
  last = scale.last() else return 0
  if last.from_mm.units <= hundredths_mm { return last.exact_paise(hundredths_mm) }
  paise_for_rain(scale[..scale.size - 1], hundredths_mm)
}

// No shortfall, or no rain, earns nothing, even on a scale that starts at 0 mm.
pub fn due_for_rain(scale: [Band], measured: TotalDepth) -> Amount {
  claim never panics
  claim result.units <= 10_000_000_000 + 100_000_000 * measured.units  // Both Rates at their limit.
  claim result.units == paise_for_rain(scale, measured.units)
  claim if measured == 0 or scale.all(band => measured < band.from_mm) { result == 0 }
  claim every at, band in scale {
    if measured > 0
        and band.from_mm <= measured
        and scale[at + 1..].all(later => measured < later.from_mm) {
      result.units == band.exact_paise(measured.units)
    }
  }

  if measured == 0 { return 0 }
  reached = scale.find_last_where(band => band.from_mm <= measured) else return 0
  scale[reached].due(measured)
}

pub data Step { from_days: DayCount, pay: Rate }

pub type DayScale = List<Step>
  where not it.is_empty(), "must have at least one row",
    steps_rise(it), "must have from_days rising, and never pay less for more days"

fn steps_rise(steps: [Step]) -> Bool {
  every at in 1..steps.size {
    steps[at - 1].from_days < steps[at].from_days and steps[at - 1].pay <= steps[at].pay
  }
}

pub spec fn paise_for_days(scale: [Step], days: Int) -> Int {
  last = scale.last() else return 0
  if last.from_days <= days { return last.pay.units }
  paise_for_days(scale[..scale.size - 1], days)
}

pub fn due_for_days(scale: [Step], days: Size) -> Rate {
  claim result.units == paise_for_days(scale, days)
  claim if scale.all(step => days < step.from_days) { result == 0 }
  claim every at, step in scale {
    if step.from_days <= days and scale[at + 1..].all(later => days < later.from_days) {
      result == step.pay
    }
  }

  reached = scale.find_last_where(step => step.from_days <= days) else return 0
  scale[reached].pay
}
