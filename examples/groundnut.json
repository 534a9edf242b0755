{
  "name": "Kharif groundnut 2026",
  "sum_insured_per_ha": 30000,
  "season_cap_per_ha": 25000,
  "dry_below_mm": 2.5,
  "max_daily_mm": 600,
  "sowing": { "opens": "2026-06-10", "closes": "2026-06-30", "rain_mm": 40, "within_days": 3 },
  "phases": [
    {
      "name": "Establishment",
      "days": 20,
      "cap_per_ha": 8000,
      "shortfall": {
        "need_mm": 70,
        "scale": [{ "from_mm": 0, "per_mm": 80 }, { "from_mm": 60, "pay": 8000 }]
      }
    },
    {
      "name": "Flowering",
      "days": 30,
      "cap_per_ha": 12000,
      "shortfall": {
        "need_mm": 150,
        "scale": [
          { "from_mm": 20, "per_mm": 60 },
          { "from_mm": 70, "pay": 3000, "per_mm": 120 },
          { "from_mm": 130, "pay": 12000 }
        ]
      },
      "dry_spell": {
        "pays": "each",
        "scale": [{ "from_days": 7, "pay": 2000 }, { "from_days": 12, "pay": 5000 }]
      }
    },
    {
      "name": "Harvest",
      "days": 15,
      "cap_per_ha": 10000,
      "downpour": {
        "over_days": 2,
        "pays": "worst",
        "scale": [{ "from_mm": 80, "pay": 1000, "per_mm": 75 }, { "from_mm": 200, "pay": 10000 }]
      }
    }
  ]
}
