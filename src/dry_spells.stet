// Pays for runs of dry days.
import ./events { Event, Pays, are_apart }
import ./gauges { Day }
import ./scales { DayScale, due_for_days, paise_for_days }
import ./units { DayCount, Depth, most_days }

// The scale is read at the length of a run.
pub data DrySpellCover { pays: Pays, scale: DayScale }

// Whether a phase of this many days is long enough to reach every row.
pub fn DrySpellCover.fits_in(self, days: DayCount) -> Bool {
  @scale.all(step => step.from_days <= days)
}

spec fn was_measured_dry(day: Day, dry_below: Depth) -> Bool {
  match day.rain {
    :main(depth) | :backup(depth) => depth < dry_below
    :missing => false
  }
}

// Returns the position of the first day from `start` that was wet or missing, or else the end.
fn end_of_run(days: [Day], start: Size, dry_below: Depth) -> Size {
  require start <= days.size
  claim start <= result <= days.size
  claim every at in start..result { was_measured_dry(days[at], dry_below) }
  claim result == days.size or not was_measured_dry(days[result], dry_below)

  var end = start
  while end < days.size and days[end].rain.depth() is some(depth) and depth < dry_below { end += 1 }
  end
}

// These days were all measured dry, and the run can't be made longer at either end.
spec fn is_whole_run(days: [Day], start: Int, end: Int, dry_below: Depth) -> Bool {
  0 <= start < end <= days.size
    and (every at in start..end { was_measured_dry(days[at], dry_below) })
    and (start == 0 or not was_measured_dry(days[start - 1], dry_below))
    and (end == days.size or not was_measured_dry(days[end], dry_below))
}

spec fn DrySpellCover.is_earned(self, spell: Event, days: [Day], dry_below: Depth) -> Bool {
  spell.cites(days)
    and (every day in spell.days { was_measured_dry(day, dry_below) })
    and is_whole_run(days, spell.offset, spell.end(), dry_below)
    and spell.due_per_ha.units == paise_for_days(@scale, spell.days.size)
    and spell.due_per_ha > 0
}

spec fn DrySpellCover.is_paying_run(
  self,
  days: [Day],
  start: Int,
  end: Int,
  dry_below: Depth,
) -> Bool {
  is_whole_run(days, start, end, dry_below) and paise_for_days(@scale, end - start) > 0
}

spec fn lists_run(spells: [Event], start: Int, end: Int) -> Bool {
  any spell in spells { spell.offset == start and spell.end() == end }
}

// The spell pays no less than this run, and is longer, or as long and no later.
spec fn DrySpellCover.is_no_milder(self, spell: Event, start: Int, end: Int) -> Bool {
  spell.due_per_ha.units >= paise_for_days(@scale, end - start)
    and (spell.days.size > end - start
      or (spell.days.size == end - start and spell.offset <= start))
}

// Each spell is a whole run that's priced by the table, and no run that should pay is overlooked.
pub spec fn DrySpellCover.gives(self, spells: [Event], days: [Day], dry_below: Depth) -> Bool {
  (every spell in spells { @is_earned(spell, days, dry_below) })
    and are_apart(spells)
    and every start in 0..days.size {
      every end in 0..=days.size {
        if @is_paying_run(days, start, end, dry_below) {
          match @pays {
            :each => lists_run(spells, start, end)
            :worst => spells.size == 1 and @is_no_milder(spells[0], start, end)
          }
        }
      }
    }
}

fn DrySpellCover.each_spell(self, days: [Day], dry_below: Depth) -> List<Event> {
  require days.size <= most_days
  claim every spell in result { @is_earned(spell, days, dry_below) }
  claim are_apart(result)
  claim every start in 0..days.size {
    every end in 0..=days.size {
      if @is_paying_run(days, start, end, dry_below) { lists_run(result, start, end) }
    }
  }

  var spells = List<Event>(), start = 0
  while start < days.size {
    invariant every spell in spells { @is_earned(spell, days, dry_below) and spell.end() <= start }
    invariant start == 0 or start > days.size or not was_measured_dry(days[start - 1], dry_below)

    // No run that starts among the days already passed has been overlooked.
    invariant every from in 0..start {
      every to in 0..=days.size {
        if @is_paying_run(days, from, to, dry_below) { lists_run(spells, from, to) }
      }
    }

    end = end_of_run(days, start, dry_below)
    due_per_ha = due_for_days(@scale, end - start)
    if due_per_ha > 0 {
      spells.push(Event { offset: start, days: copy days[start..end], due_per_ha })
    }

    start = end + 1
  }

  spells
}

// Returns the spells that pay, in order.
pub fn DrySpellCover.assess(self, days: [Day], dry_below: Depth) -> List<Event> {
  require days.size <= most_days
  claim every spell in result { @is_earned(spell, days, dry_below) }
  claim are_apart(result)
  claim @gives(result, days, dry_below)

  // The longest spell is also the one that pays the most.
  prove every longer in 0..=days.size {
    every shorter in 0..=longer {
      paise_for_days(@scale, shorter) <= paise_for_days(@scale, longer)
    }
  } by {
    scales.longer_spell_pays_no_less(@scale, shorter, longer)
  }

  spells = @each_spell(days, dry_below)
  match @pays {
    :each => spells
    :worst => [spells.max_by(spell => spell.days.size) else return []]
  }
}
