// Pays for heavy bursts of rain.
import ./events { Event, Pays, are_apart }
import ./gauges { Day, measured_rain }
import ./scales { RainScale, due_for_rain }
import ./units { DayCount, Mm, Rupees }

// The scale is read at the rain measured on `over_days` days in a row.
pub data DownpourCover { over_days: DayCount, pays: Pays, scale: RainScale }

// How one burst, or a choice of them, compares with another. Money decides, and rain breaks a tie
// so that the statement cites the heart of a storm.
data Worth { due: Rupees = 0, rain: Mm = 0 }

Worth is Ordered

fn Worth.plus(self, other: Worth) -> Worth {
  Worth { due: @due + other.due, rain: @rain + other.rain }
}

// Returns the bursts that pay, in order.
pub fn DownpourCover.assess(self, days: [Day]) -> List<Event> {
  require @over_days <= days.size
  claim every burst in result { burst.cites(days) and burst.days.size == @over_days }
  claim are_apart(result)

  worths = List.filled_by(days.size - @over_days + 1, start => {
    rain = measured_rain(days[start..start + @over_days])
    Worth { due: due_for_rain(@scale, rain), rain }
  })

  starts = match @pays {
    :each => best_choice(worths, @over_days)
    :worst => best_single(worths)
  }

  starts.map(start => Event {
    offset: start,
    days: copy days[start..start + @over_days],
    due_per_ha: worths[start].due,
  })
}

fn best_single(worths: [Worth]) -> List<Size> {
  start = worths.find_max_by(worth => worth) else return []
  if worths[start].due > 0 { [start] } else { [] }
}

// Returns where to start bursts that share no day, so that they pay the most. Taking the heaviest
// first would be simpler, but it can block two others, and then more rain would pay less.
fn best_choice(worths: [Worth], length: DayCount) -> List<Size> {
  claim every start in result { start < worths.size }
  claim are_spaced(result, length)

  // The most that the bursts from each position onward can be worth.
  var best_from = List.filled(worths.size + length, Worth {})
  for at, worth in reverse worths {
    best_from[at] = best_from[at + 1]
    with_this = worth.plus(best_from[at + length])
    if worth.due > 0 and with_this > best_from[at] { best_from[at] = with_this }
  }

  var starts = List<Size>(), at = 0
  while at < worths.size {
    if worths[at].due > 0 and worths[at].plus(best_from[at + length]) == best_from[at] {
      starts.push(at)
      at += length
    } else {
      at += 1
    }
  }

  starts
}

spec fn are_spaced(starts: [Size], length: Int) -> Bool {
  every later in 0..starts.size {
    every earlier in 0..later { starts[earlier] + length <= starts[later] }
  }
}
