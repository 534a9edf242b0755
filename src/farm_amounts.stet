// Turns an amount for each hectare into a farm's, by its area and the policy's minimum.
import ./policy { Policy }
import ./units { Amount, Area, Rate }

pub spec fn exact_paise(paise_per_ha: Int, area: Area) -> Int {
  (paise_per_ha * area.units + 5000) / 10_000
}

pub fn for_area(rate: Rate, area: Area) -> Amount {
  claim result.units == exact_paise(rate.units, area)

  rate.mul(area, :half_up) else panic("the units' limits keep this small")
}

pub spec fn paise_minimum(terms: Policy, area: Area) -> Int {
  insured = min(terms.minimum_payout.units, exact_paise(terms.sum_insured_per_ha.units, area))
  if terms.season_cap_per_ha is some(cap) {
    min(insured, exact_paise(cap.units, area))
  } else {
    insured
  }
}

pub spec fn paise_top_up(terms: Policy, area: Area, paise_earned: Int) -> Int {
  if paise_earned == 0 { 0 } else { max(paise_minimum(terms, area) - paise_earned, 0) }
}

// The policy's minimum, as far as a farm's sum insured and the season's cap leave room for it.
pub fn minimum_for(terms: Policy, area: Area) -> Amount {
  claim result.units == paise_minimum(terms, area)

  min(terms.minimum_payout, for_area(terms.limit_per_ha(), area))
}

pub fn topped_up(earned: Amount, minimum: Amount) -> Amount {
  if 0 < earned < minimum { minimum } else { earned }
}
