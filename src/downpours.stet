// Pays for heavy bursts of rain.
part proofs/downpours

import ./events { Event, Pays, are_apart }
import ./gauges { Day, hundredths_measured, measured_rain }
import ./scales { RainScale, due_for_rain, paise_for_rain }
import ./units { DayCount, Depth, Mm, Rupees, most_days, most_hundredths_a_day, most_paise_a_day }

// The scale is read at the rain measured on `over_days` days in a row.
pub data DownpourCover { over_days: DayCount, pays: Pays, scale: RainScale }

// Whether valid readings can add up to enough rain to reach every row.
pub fn DownpourCover.is_reachable(self, max_daily: Depth) -> Bool {
  @scale.all(band => band.from_mm <= max_daily * @over_days)
}

// How one burst, or a choice of them, compares with another. Money decides, and rain breaks a tie
// so that the statement cites the heart of a storm.
data Worth { due: Rupees = 0, rain: Mm = 0 }

Worth is Ordered

fn Worth.plus(self, other: Worth) -> Worth {
  Worth { due: @due + other.due, rain: @rain + other.rain }
}

spec fn DownpourCover.is_earned(self, burst: Event, days: [Day]) -> Bool {
  burst.cites(days)
    and burst.days.size == @over_days
    and burst.due_per_ha.units == paise_for_rain(@scale, hundredths_measured(burst.days))
    and burst.due_per_ha > 0
}

// The cover would let a farmer claim for bursts that start at these positions.
spec fn DownpourCover.allows(self, starts: [Size], days: [Day]) -> Bool {
  (every start in starts { start + @over_days <= days.size })
    and are_spaced(starts, @over_days)
    and (@pays is :each or starts.size <= 1)
}

spec fn DownpourCover.paise_at(self, start: Int, days: [Day]) -> Int {
  if start < 0 or start + @over_days > days.size { return 0 }
  paise_for_rain(@scale, hundredths_measured(days[start..start + @over_days]))
}

// Each burst is priced by the table, and no other choice of bursts would pay more.
pub spec fn DownpourCover.gives(self, bursts: [Event], days: [Day]) -> Bool {
  (every burst in bursts { @is_earned(burst, days) })
    and are_apart(bursts)
    and (@pays is :each or bursts.size <= 1)
    and every other: List<Size> {
      if @allows(other, days) {
        other.sum(start => @paise_at(start, days)) <= bursts.sum(burst => burst.due_per_ha.units)
      }
    }
}

// Returns the bursts that pay, in order.
pub fn DownpourCover.assess(self, days: [Day]) -> List<Event> {
  require @over_days <= days.size <= most_days
  claim never panics
  claim every burst in result { burst.due_per_ha.units <= most_paise_a_day * burst.days.size }

  claim every burst in result { burst.cites(days) and burst.days.size == @over_days }
  claim are_apart(result)
  claim @gives(result, days)

  worths = List.filled_by(days.size - @over_days + 1, start => {
    rain = measured_rain(days[start..start + @over_days])
    Worth { due: due_for_rain(@scale, rain), rain }
  })

  starts = match @pays {
    :each => best_choice(worths, @over_days)
    :worst => best_single(worths)
  }

  prove every at, worth in worths { worth.due.units == @paise_at(at, days) }

  starts.map(start => Event {
    offset: start,
    days: copy days[start..start + @over_days],
    due_per_ha: worths[start].due,
  })
}

fn best_single(worths: [Worth]) -> List<Size> {
  claim result.size <= 1
  claim every start in result { start < worths.size and worths[start].due > 0 }
  claim every other: List<Size> {
    if other.size <= 1 { paise_of(other, worths) <= paise_of(result, worths) }
  }

  start = worths.find_max_by(worth => worth) else return []
  if worths[start].due > 0 { [start] } else { [] }
}

// Returns where to start bursts that share no day, so that they pay the most. Taking the heaviest
// first would be simpler, but it can block two others, and then more rain would pay less.
fn best_choice(worths: [Worth], length: DayCount) -> List<Size> {
  proved require worths.size + length - 1 <= most_days
  proved require every worth in worths {
    0 <= worth.due.units <= most_paise_a_day * length
      and 0 <= worth.rain.units <= most_hundredths_a_day * most_days
  }

  claim never panics
  claim every start in result { start < worths.size and worths[start].due > 0 }
  claim are_spaced(result, length)
  claim every other: List<Size> {
    if are_spaced(other, length) { paise_of(other, worths) <= paise_of(result, worths) }
  } by {
    if are_spaced(other, length) { no_choice_pays_more(other, worths, length, 0) }
  }

  // The most that the bursts from each position onward can be worth.
  var best_from = List.filled(worths.size + length, Worth {})
  for at, worth in reverse worths {
    invariant every from, best in best_from {
      0 <= best.due.units <= most_paise_a_day * (best_from.size - from)
        and 0 <= best.rain.units <= most_hundredths_a_day * most_days * (best_from.size - from)
    }

    invariant every from in at..best_from.size {
      best_from[from].due.units == most_from(worths, length, from)
    }

    invariant every from in at..worths.size {
      best_from[from] == best_from[from + 1]
        or takes(worths[from], best_from[from + length], best_from[from])
    }

    best_from[at] = best_from[at + 1]
    with_this = worth.plus(best_from[at + length])
    if worth.due > 0 and with_this > best_from[at] { best_from[at] = with_this }
  }

  var starts = List<Size>(), at = 0
  while at < worths.size {
    // What's been chosen, with the best of what's left, still makes the most.
    invariant paise_of(starts, worths) + most_from(worths, length, at)
      == most_from(worths, length, 0)

    if worths[at].due > 0 and worths[at].plus(best_from[at + length]) == best_from[at] {
      starts.push(at)
      at += length
    } else {
      at += 1
    }
  }

  starts
}

spec fn are_spaced(starts: [Size], length: Int) -> Bool {
  every later in 0..starts.size {
    every earlier in 0..later { starts[earlier] + length <= starts[later] }
  }
}
