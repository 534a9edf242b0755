part of downpours

// A farmer never loses on this cover because more rain was measured, on any of the days.
pub proof fn more_rain_pays_no_less(
  cover: DownpourCover,
  days: [Day],
  bursts: [Event],
  wetter: [Day],
  wetter_bursts: [Event],
) {
  require wetter.size == days.size,
    every at, day in days { day.hundredths() <= wetter[at].hundredths() }
  require cover.gives(bursts, days), cover.gives(wetter_bursts, wetter)
  claim bursts.sum(burst => burst.due_per_ha.units)
    <= wetter_bursts.sum(burst => burst.due_per_ha.units)

  // The same bursts could still be claimed, and each pays at least what it did.
  spec same = bursts.map(burst => burst.offset)
  prove cover.allows(same, wetter)
  prove every burst in bursts {
    burst.due_per_ha.units <= cover.paise_at(burst.offset, wetter)
  } by {
    wetter_burst_pays_no_less(
      cover,
      days[burst.offset..burst.end()],
      wetter[burst.offset..burst.end()],
    )
  }

  // So that choice pays no less, and the one that's made can't be worse than it.
  prove bursts.sum(burst => burst.due_per_ha.units)
    <= same.sum(start => cover.paise_at(start, wetter))
}

proof fn wetter_burst_pays_no_less(cover: DownpourCover, days: [Day], wetter: [Day]) {
  require wetter.size == days.size <= most_days,
    every at, day in days { day.hundredths() <= wetter[at].hundredths() }
  claim paise_for_rain(cover.scale, hundredths_measured(days))
    <= paise_for_rain(cover.scale, hundredths_measured(wetter))

  prove 0
    <= hundredths_measured(days)
    <= hundredths_measured(wetter)
    <= most_hundredths_a_day * wetter.size

  scales.more_millimetres_pay_no_less(
    cover.scale,
    Mm.units(hundredths_measured(days)),
    Mm.units(hundredths_measured(wetter)),
  )
}

spec fn paise_in(worths: [Worth], at: Int) -> Int {
  if 0 <= at < worths.size { worths[at].due.units } else { 0 }
}

spec fn paise_of(starts: [Size], worths: [Worth]) -> Int {
  starts.sum(start => paise_in(worths, start))
}

// `best` comes from taking this burst, and then the best of what starts after it.
spec fn takes(worth: Worth, after: Worth, best: Worth) -> Bool {
  worth.due > 0
    and best.due.units == worth.due.units + after.due.units
    and best.rain.units == worth.rain.units + after.rain.units
}

// The most that the bursts from `at` onward can pay. The one at `at` is either taken or passed
// over.
spec fn most_from(worths: [Worth], length: DayCount, at: Int) -> Int {
  decreases max(worths.size - at, 0)
  claim result >= 0

  if at >= worths.size { return 0 }
  passed_over = most_from(worths, length, at + 1)
  if paise_in(worths, at) <= 0 { return passed_over }
  max(passed_over, paise_in(worths, at) + most_from(worths, length, at + length))
}

proof fn later_pays_no_more(worths: [Worth], length: DayCount, at: Int, later: Int) {
  require at <= later
  decreases later - at
  claim most_from(worths, length, later) <= most_from(worths, length, at)

  if at < later { later_pays_no_more(worths, length, at + 1, later) }
}

proof fn no_choice_pays_more(starts: [Size], worths: [Worth], length: DayCount, at: Int) {
  require are_spaced(starts, length), every start in starts { start >= at }
  decreases starts.size
  claim paise_of(starts, worths) <= most_from(worths, length, at)

  if starts.first() is some(first) {
    no_choice_pays_more(starts[1..], worths, length, first + length)

    // Passing over the days before the first burst, or that burst's own, can't raise the most.
    later_pays_no_more(worths, length, at, first)
    later_pays_no_more(worths, length, first, first + length)
  }
}
