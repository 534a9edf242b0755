import ./helpers { days_of, gap, june }

test "a valid main reading wins, even at zero or at the limit" {
  expect Report { main: 0, backup: 80 }.rain(500) == :main(0)
  expect Report { main: 500, backup: 80 }.rain(500) == :main(500)
  expect Report { main: 4.25, backup: none }.rain(500) == :main(4.25)
}

const invalid: List<Mm?> = [none, -0.01, -999, 500.01]

test "the backup stands in for an absent, negative or implausible main reading" {
  expect Report { main: each(invalid), backup: 7 }.rain(500) == :backup(7)
}

test "a day is missing when neither reading is valid" {
  expect Report { main: each(invalid), backup: each(invalid) }.rain(500) == :missing
}

test "a date that nobody reported is missing" {
  readings = Map.of_pairs([
    (june(3), Report { main: none, backup: 2 }),
    (june(1), Report { main: 0, backup: none }),
  ])

  expect days_from(readings, june(1).day_number(), 3, 500) == [
    Day { date: june(1), rain: :main(0) },
    Day { date: june(2), rain: :missing },
    Day { date: june(3), rain: :backup(2) },
  ]
}

expect measured_rain(days_of([1.5, gap, 0, 2.25])) == 3.75
