Kharif groundnut 2026
1.5 ha, insured for Rs 45,000.00

Sowing rain of 44.5 mm, 2026-06-13 to 2026-06-15

Establishment, 2026-06-16 to 2026-07-05                        Rs per ha
  No shortfall                                                      0.00
    70 mm needed, 81.5 mm measured
  Phase total                                                       0.00

Flowering, 2026-07-06 to 2026-08-04                            Rs per ha
  Backup gauge: 2026-07-13
  No reading: 2026-07-30
  Shortfall of 90 mm, 2026-07-06 to 2026-08-04                  5,400.00
    150 mm needed, 55 mm measured, 5 mm credited for missing readings
  Dry spell of 13 days, 2026-07-08 to 2026-07-20                5,000.00
  Dry spell of 8 days, 2026-07-22 to 2026-07-29                 2,000.00
  Phase total                                                  12,400.00
  Capped at                                                    12,000.00

Harvest, 2026-08-05 to 2026-08-19                              Rs per ha
  Backup gauge: 2026-08-09
  Downpour of 122.5 mm, 2026-08-09 to 2026-08-10                4,187.50
  Phase total                                                   4,187.50

Season total                                                   16,187.50

Provisional payout for 1.5 ha: Rs 24,281.25 (1 day has no reading)
