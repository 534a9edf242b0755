import ./helpers { days_of, gap, outline }
import ./scales { Step }
import ./units { Mm, Rupees }

fn spells(pays: Pays, depths: [Mm]) -> List<(Int, Int, Rupees)> {
  cover = DrySpellCover {
    pays,
    scale: [Step { from_days: 2, pay: 100 }, Step { from_days: 4, pay: 500 }],
  }

  outline(cover.assess(days_of(depths), 2.5))
}

test "each whole run pays once, at either end of the phase too" {
  expect spells(:each, [0, 0, 9, 0, 9, 0, 1, 0, 0]) == [(1, 2, 100), (6, 9, 500)]
}

test "a day at the threshold is wet" { expect spells(:each, [2.49, 2.49, 2.5, 0]) == [(1, 2, 100)] }

test "a missing day ends a run, and never starts or joins one" {
  expect spells(:each, [0, 0, gap, 0]) == [(1, 2, 100)]
  expect spells(each(Pays.all), [gap, gap, 0, gap, gap]) == []
}

test "the worst spell is the longest, and the earliest of equals" {
  expect spells(:worst, [0, 0, 9, 0, 0, 0, 9, 0, 0, 0]) == [(4, 6, 100)]
}
