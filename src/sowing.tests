import ./helpers { days_of, gap, june }

const rule = SowingRule { opens: june(1), closes: june(6), rain_mm: 30, within_days: 3 }

test "sowing is on the first day that enough rain has added up" {
  window = days_of([0, 10, 0, 20, 50, 0])
  expect rule.find(window)
    == Sowing { date: june(4), rain: copy window[1..4], backup: [], missing: [] }
}

test "one storm on the opening day is enough" {
  window = days_of([30, 0, 0, 0, 0, 0])
  expect rule.find(window)
    == Sowing { date: june(1), rain: copy window[..1], backup: [], missing: [] }
}

test "rain that is too spread out leaves sowing to the window's last day" {
  expect rule.find(days_of([10, 10, 9.99, 10, 10, 0]))
    == Sowing { date: june(6), rain: none, backup: [], missing: [] }
}

test "missing days are named if sowing rain could have come on them" {
  sown = rule.find(days_of([gap, 15, gap, 15, gap, 0]))
  expect sown.date == june(4)
  expect sown.missing == [june(1), june(3)]
  expect rule.find(days_of([0, gap, 0, 0, 0, gap])).missing == [june(2), june(6)]
}

expect rule.window_days() == 6
