// Pays for a phase that got less rain than the crop needed.
import ./gauges { Day, hundredths_measured, measured_rain }
import ./scales { RainScale, due_for_rain, paise_for_rain }
import ./units { Amount, Depth, Mm, TotalDepth, most_days, most_paise_a_day }

// The scale is read at the millimetres by which the phase fell short of `need_mm`.
pub data ShortfallCover { need_mm: Depth, scale: RainScale }
  where scale.all(band => band.from_mm <= need_mm), "must have no from_mm above need_mm"

// The working behind a shortfall. It rests on all the days of its phase.
pub data Shortfall {
  need_mm: Depth,
  measured_mm: TotalDepth,
  credited_mm: TotalDepth,  // This stands in for the days with no reading.
  short_mm: Depth,
  due_per_ha: Amount,
}

// Every figure in the working is what the cover's terms give for these days.
pub spec fn ShortfallCover.gives(self, found: Shortfall, days: [Day], dry_below: Depth) -> Bool {
  if days.is_empty() { return false }
  gaps = days.count(day => day.rain is :missing)
  credit = gaps * max(@need_mm.units.ceil_div(days.size), dry_below.units)
  short = max(@need_mm.units - hundredths_measured(days) - credit, 0)
  found.need_mm == @need_mm
    and found.measured_mm.units == hundredths_measured(days)
    and found.credited_mm.units == credit
    and found.short_mm.units == short
    and found.due_per_ha.units == paise_for_rain(@scale, short)
}

pub fn ShortfallCover.assess(self, days: [Day], dry_below: Depth) -> Shortfall {
  require 1 <= days.size <= most_days
  claim never panics
  claim result.due_per_ha.units <= most_paise_a_day
  claim @gives(result, days, dry_below)

  spec gaps = days.count(day => day.rain is :missing)
  claim result.short_mm.units
    == max(@need_mm.units - hundredths_measured(days) - result.credited_mm.units, 0)
  claim result.due_per_ha == due_for_rain(@scale, result.short_mm)

  // A missing day counts for more rain than any dry day, and silent gauges aren't a drought.
  claim result.credited_mm.units >= gaps * dry_below.units
  claim if gaps == days.size { result.due_per_ha == 0 }

  // No rain is made up when every day was measured.
  claim if gaps == 0 { result.credited_mm == 0 }

  daily_share = Mm.units(@need_mm.units.ceil_div(days.size))
  credited_mm = max(daily_share, dry_below) * days.count(day => day.rain is :missing)
  measured_mm = measured_rain(days)
  short_mm = max(@need_mm - measured_mm - credited_mm, 0)
  Shortfall {
    need_mm: @need_mm,
    measured_mm,
    credited_mm,
    short_mm,
    due_per_ha: due_for_rain(@scale, short_mm),
  }
}

// Had a dry day's reading been lost, the shortfall would be smaller, and would pay no more.
pub proof fn gap_counts_for_more_than_dry_day(
  cover: ShortfallCover,
  days: [Day],
  dry_below: Depth,
  at: Size,
  lost: Day,
  as_read: Shortfall,
  with_gap: Shortfall,
) {
  require at < days.size, days[at].rain.depth() is some(depth) and depth < dry_below
  require lost.rain is :missing
  require cover.gives(as_read, days, dry_below)
  require cover.gives(with_gap, days.with_item_at(at, lost), dry_below)
  claim with_gap.short_mm < as_read.short_mm or with_gap.short_mm == 0
  claim with_gap.due_per_ha <= as_read.due_per_ha

  scales.more_millimetres_pay_no_less(cover.scale, with_gap.short_mm, as_read.short_mm)
}
