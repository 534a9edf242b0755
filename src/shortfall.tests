import ./helpers { days_of, gap }
import ./scales { Band }

fn assess(need_mm: Depth, depths: [Mm]) -> Shortfall {
  ShortfallCover { need_mm, scale: [Band { from_mm: 0, per_mm: 10 }] }.assess(days_of(depths), 2.5)
}

test "the scale is read at the millimetres short" {
  expect assess(40, [5, 0, 10, 0])
    == Shortfall { need_mm: 40, measured_mm: 15, credited_mm: 0, short_mm: 25, due_per_ha: 250 }
}

test "enough rain leaves no shortfall" {
  expect assess(40, [40, 0]).short_mm == 0
  expect assess(40, [90, 0]).due_per_ha == 0
}

test "a missing day is credited with its share of the need" {
  expect assess(40, [5, gap, 10, 0])
    == Shortfall { need_mm: 40, measured_mm: 15, credited_mm: 10, short_mm: 15, due_per_ha: 150 }
}

test "a missing day isn't dry even when its share would be" {
  expect assess(8, [0, gap, 0, 0]).credited_mm == 2.5
}

test "a phase with no readings has no shortfall, though its need doesn't divide evenly" {
  expect assess(100, [gap, gap, gap]).short_mm == 0
}
