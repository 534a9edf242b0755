Kharif groundnut 2026
1.5 ha, insured for Rs 45,000.00

Sowing rain of 45 mm, 2026-06-13 to 2026-06-15
  Backup gauge: 2026-06-15
  Sowing may have been earlier. No reading: 2026-06-10

Establishment, 2026-06-16 to 2026-07-05                        Rs per ha
  Backup gauge: 2026-06-16
  No shortfall                                                      0.00
    70 mm needed, 81 mm measured
  Phase total                                                       0.00

Flowering, 2026-07-06 to 2026-08-04                            Rs per ha
  Backup gauge: 2026-07-13
  Shortfall of 95 mm, 2026-07-06 to 2026-08-04                  6,000.00
    150 mm needed, 55 mm measured
  Dry spell of 13 days, 2026-07-08 to 2026-07-20                5,000.00
  Dry spell of 12 days, 2026-07-22 to 2026-08-02                5,000.00
  Phase total                                                  16,000.00
  Capped at                                                    12,000.00

Harvest, 2026-08-05 to 2026-08-19                              Rs per ha
  Backup gauge: 2026-08-09
  Downpour of 122.5 mm, 2026-08-09 to 2026-08-10                4,187.50
  Phase total                                                   4,187.50

Season total                                                   16,187.50

Provisional payout for 1.5 ha: Rs 24,281.25 (1 day has no reading)
