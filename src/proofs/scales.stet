part of scales

// On any scale that a policy can hold, worse weather never pays less.
pub proof fn more_millimetres_pay_no_less(scale: RainScale, less: TotalDepth, more: TotalDepth) {
  require less <= more
  claim due_for_rain(scale, less) <= due_for_rain(scale, more)
  claim paise_for_rain(scale, less.units) <= paise_for_rain(scale, more.units)

  if scale.find_last_where(band => band.from_mm <= less) is some(low)
      and scale.find_last_where(band => band.from_mm <= more) is some(high) {
    if low < high {
      // A band ends no higher than the next one starts, and the starts only rise from there.
      prove scale[low].leads_to(scale[low + 1])
      later_band_starts_higher(scale, low + 1, high)
    }
  }
}

proof fn later_band_starts_higher(scale: RainScale, low: Int, high: Int) {
  require 0 <= low <= high < scale.size
  claim scale[low].pay <= scale[high].pay

  if low < high { later_band_starts_higher(scale, low, high - 1) }
}

pub proof fn longer_spell_pays_no_less(scale: DayScale, shorter: Size, longer: Size) {
  require shorter <= longer
  claim due_for_days(scale, shorter) <= due_for_days(scale, longer)
  claim paise_for_days(scale, shorter) <= paise_for_days(scale, longer)
}
