part of downpours

spec fn paise_in(worths: [Worth], at: Int) -> Int {
  if 0 <= at < worths.size { worths[at].due.units } else { 0 }
}

spec fn paise_of(starts: [Size], worths: [Worth]) -> Int {
  starts.sum(start => paise_in(worths, start))
}

spec fn takes(worth: Worth, after: Worth, best: Worth) -> Bool {
  worth.due > 0
    and best.due.units == worth.due.units + after.due.units
    and best.rain.units == worth.rain.units + after.rain.units
}

// The most that the bursts from `at` onward can pay. The one at `at` is either taken or passed
// over.
spec fn most_from(worths: [Worth], length: DayCount, at: Int) -> Int {
  decreases max(worths.size - at, 0)
  claim result >= 0

  if at >= worths.size { return 0 }
  passed_over = most_from(worths, length, at + 1)
  if paise_in(worths, at) <= 0 { return passed_over }
  max(passed_over, paise_in(worths, at) + most_from(worths, length, at + length))
}

proof fn later_pays_no_more(worths: [Worth], length: DayCount, at: Int, later: Int) {
  require at <= later
  decreases later - at
  claim most_from(worths, length, later) <= most_from(worths, length, at)

  if at < later { later_pays_no_more(worths, length, at + 1, later) }
}

proof fn no_choice_pays_more(starts: [Size], worths: [Worth], length: DayCount, at: Int) {
  require are_spaced(starts, length), every start in starts { start >= at }
  decreases starts.size
  claim paise_of(starts, worths) <= most_from(worths, length, at)

  if starts.first() is some(first) {
    no_choice_pays_more(starts[1..], worths, length, first + length)
    later_pays_no_more(worths, length, at, first)
    later_pays_no_more(worths, length, first, first + length)
  }
}
