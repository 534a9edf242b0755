// Pays for a phase that got less rain than the crop needed.
import ./gauges { Day, hundredths_measured, measured_rain }
import ./scales { RainScale, due_for_rain }
import ./units { Amount, Depth, Mm, TotalDepth }

// The scale is read at the millimetres by which the phase fell short of `need_mm`.
pub data ShortfallCover { need_mm: Depth, scale: RainScale }

// The working behind a shortfall. It rests on all the days of its phase.
pub data Shortfall {
  need_mm: Depth,
  measured_mm: TotalDepth,
  credited_mm: TotalDepth,  // This stands in for the days with no reading.
  short_mm: Depth,
  due_per_ha: Amount,
}

pub fn ShortfallCover.assess(self, days: [Day], dry_below: Depth) -> Shortfall {
  require not days.is_empty()

  spec gaps = days.count(day => day.rain is :missing)
  claim result.short_mm.units
    == max(@need_mm.units - hundredths_measured(days) - result.credited_mm.units, 0)
  claim result.due_per_ha == due_for_rain(@scale, result.short_mm)

  // A missing day counts for more rain than any dry day, and silent gauges aren't a drought.
  claim result.credited_mm.units >= gaps * dry_below.units
  claim if gaps == days.size { result.due_per_ha == 0 }

  // No rain is made up when every day was measured.
  claim if gaps == 0 { result.credited_mm == 0 }

  daily_share = Mm.units(@need_mm.units.ceil_div(days.size))
  credited_mm = max(daily_share, dry_below) * days.count(day => day.rain is :missing)
  measured_mm = measured_rain(days)
  short_mm = max(@need_mm - measured_mm - credited_mm, 0)
  Shortfall {
    need_mm: @need_mm,
    measured_mm,
    credited_mm,
    short_mm,
    due_per_ha: due_for_rain(@scale, short_mm),
  }
}
