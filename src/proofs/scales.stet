part of scales

// On any scale that a policy can hold, worse weather never pays less.
pub proof fn more_millimetres_pay_no_less(scale: RainScale, less: TotalDepth, more: TotalDepth) {
  require less <= more
  claim due_for_rain(scale, less) <= due_for_rain(scale, more)

  if scale.find_last_where(band => band.from_mm <= less) is some(low)
      and scale.find_last_where(band => band.from_mm <= more) is some(high) {
    prove low <= high
    if low == high {
      band_rises(scale[low], less.units, more.units)
    } else {
      prove scale[low].leads_to(scale[low + 1])
      band_rises(scale[low], less.units, scale[low + 1].from_mm.units - 1)
      later_band_starts_higher(scale, low + 1, high)
      band_rises(scale[high], scale[high].from_mm.units, more.units)
    }
  }
}

proof fn band_rises(band: Band, less: Int, more: Int) {
  require band.from_mm.units <= less <= more
  claim band.pay.units <= band.exact_paise(less) <= band.exact_paise(more)
}

proof fn later_band_starts_higher(scale: RainScale, low: Int, high: Int) {
  require 0 <= low <= high < scale.size
  claim scale[low].pay <= scale[high].pay

  if low < high {
    later_band_starts_higher(scale, low, high - 1)
    prove scale[high - 1].leads_to(scale[high])
  }
}

pub proof fn longer_spell_pays_no_less(scale: DayScale, shorter: Size, longer: Size) {
  require shorter <= longer
  claim due_for_days(scale, shorter) <= due_for_days(scale, longer)

  prove every high in 0..scale.size {
    every low in 0..high { scale[low].pay <= scale[high].pay }
  } by {
    step_is_above_earlier(scale, high)
  }
}

proof fn step_is_above_earlier(scale: DayScale, high: Int) {
  require 0 <= high < scale.size
  claim every low in 0..high { scale[low].pay <= scale[high].pay }

  if high > 0 { step_is_above_earlier(scale, high - 1) }
}
