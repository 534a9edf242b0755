// Pays for runs of dry days.
import ./events { Event, Pays, are_apart }
import ./gauges { Day }
import ./scales { DayScale, due_for_days }
import ./units { Depth }

// The scale is read at the length of a run.
pub data DrySpellCover { pays: Pays, scale: DayScale }

spec fn was_measured_dry(day: Day, dry_below: Depth) -> Bool {
  match day.rain {
    :main(depth) | :backup(depth) => depth < dry_below
    :missing => false
  }
}

// Returns the position of the first day from `start` that was wet or missing, or else the end.
fn end_of_run(days: [Day], start: Size, dry_below: Depth) -> Size {
  require start <= days.size
  claim start <= result <= days.size
  claim every at in start..result { was_measured_dry(days[at], dry_below) }
  claim result == days.size or not was_measured_dry(days[result], dry_below)

  var end = start
  while end < days.size and days[end].rain.depth() is some(depth) and depth < dry_below { end += 1 }
  end
}

pub spec fn DrySpellCover.is_earned(self, spell: Event, days: [Day], dry_below: Depth) -> Bool {
  spell.cites(days)
    and (every day in spell.days { was_measured_dry(day, dry_below) })
    and spell.due_per_ha == due_for_days(@scale, spell.days.size)
}

fn DrySpellCover.each_spell(self, days: [Day], dry_below: Depth) -> List<Event> {
  claim every spell in result { @is_earned(spell, days, dry_below) }
  claim are_apart(result)

  var spells = List<Event>(), start = 0
  while start < days.size {
    invariant every spell in spells { @is_earned(spell, days, dry_below) and spell.end() <= start }

    end = end_of_run(days, start, dry_below)
    due_per_ha = due_for_days(@scale, end - start)
    if due_per_ha > 0 {
      spells.push(Event { offset: start, days: copy days[start..end], due_per_ha })
    }

    start = end + 1
  }

  spells
}

// Returns the spells that pay, in order.
pub fn DrySpellCover.assess(self, days: [Day], dry_below: Depth) -> List<Event> {
  claim every spell in result { @is_earned(spell, days, dry_below) }
  claim are_apart(result)

  spells = @each_spell(days, dry_below)
  match @pays {
    :each => spells
    :worst => [spells.max_by(spell => spell.days.size) else return []]
  }
}
