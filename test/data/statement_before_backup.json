{"policy":"Kharif groundnut 2026","area_ha":1.5000,"sum_insured":45000.00,"sowing":{"date":"2026-06-15","rain":[{"date":"2026-06-13","rain":{"main":12.50}},{"date":"2026-06-14","rain":{"main":8.00}},{"date":"2026-06-15","rain":{"backup":24.50}}],"missing":["2026-06-10"]},"phases":[{"name":"Establishment","days":[{"date":"2026-06-16","rain":{"backup":13.50}},{"date":"2026-06-17","rain":{"main":6.50}},{"date":"2026-06-18","rain":{"main":0.00}},{"date":"2026-06-19","rain":{"main":0.00}},{"date":"2026-06-20","rain":{"main":0.00}},{"date":"2026-06-21","rain":{"main":11.00}},{"date":"2026-06-22","rain":{"main":18.50}},{"date":"2026-06-23","rain":{"main":0.00}},{"date":"2026-06-24","rain":{"main":0.00}},{"date":"2026-06-25","rain":{"main":0.00}},{"date":"2026-06-26","rain":{"main":4.00}},{"date":"2026-06-27","rain":{"main":0.00}},{"date":"2026-06-28","rain":{"main":0.00}},{"date":"2026-06-29","rain":{"main":9.50}},{"date":"2026-06-30","rain":{"main":13.00}},{"date":"2026-07-01","rain":{"main":0.00}},{"date":"2026-07-02","rain":{"main":0.00}},{"date":"2026-07-03","rain":{"main":0.00}},{"date":"2026-07-04","rain":{"main":0.00}},{"date":"2026-07-05","rain":{"main":5.00}}],"shortfall":{"need_mm":70.00,"measured_mm":81.00,"credited_mm":0.00,"short_mm":0.00,"due_per_ha":0.00},"dry_spells":[],"downpours":[],"due_per_ha":0.00,"paid_per_ha":0.00},{"name":"Flowering","days":[{"date":"2026-07-06","rain":{"main":16.00}},{"date":"2026-07-07","rain":{"main":7.50}},{"date":"2026-07-08","rain":{"main":0.00}},{"date":"2026-07-09","rain":{"main":0.00}},{"date":"2026-07-10","rain":{"main":0.00}},{"date":"2026-07-11","rain":{"main":1.00}},{"date":"2026-07-12","rain":{"main":0.00}},{"date":"2026-07-13","rain":{"backup":0.00}},{"date":"2026-07-14","rain":{"main":0.00}},{"date":"2026-07-15","rain":{"main":0.00}},{"date":"2026-07-16","rain":{"main":0.00}},{"date":"2026-07-17","rain":{"main":0.50}},{"date":"2026-07-18","rain":{"main":0.00}},{"date":"2026-07-19","rain":{"main":0.00}},{"date":"2026-07-20","rain":{"main":0.00}},{"date":"2026-07-21","rain":{"main":21.00}},{"date":"2026-07-22","rain":{"main":0.00}},{"date":"2026-07-23","rain":{"main":0.00}},{"date":"2026-07-24","rain":{"main":0.00}},{"date":"2026-07-25","rain":{"main":0.00}},{"date":"2026-07-26","rain":{"main":0.00}},{"date":"2026-07-27","rain":{"main":0.00}},{"date":"2026-07-28","rain":{"main":0.00}},{"date":"2026-07-29","rain":{"main":0.00}},{"date":"2026-07-30","rain":{"main":0.00}},{"date":"2026-07-31","rain":{"main":0.00}},{"date":"2026-08-01","rain":{"main":0.00}},{"date":"2026-08-02","rain":{"main":0.00}},{"date":"2026-08-03","rain":{"main":6.00}},{"date":"2026-08-04","rain":{"main":3.00}}],"shortfall":{"need_mm":150.00,"measured_mm":55.00,"credited_mm":0.00,"short_mm":95.00,"due_per_ha":6000.00},"dry_spells":[{"offset":2,"days":[{"date":"2026-07-08","rain":{"main":0.00}},{"date":"2026-07-09","rain":{"main":0.00}},{"date":"2026-07-10","rain":{"main":0.00}},{"date":"2026-07-11","rain":{"main":1.00}},{"date":"2026-07-12","rain":{"main":0.00}},{"date":"2026-07-13","rain":{"backup":0.00}},{"date":"2026-07-14","rain":{"main":0.00}},{"date":"2026-07-15","rain":{"main":0.00}},{"date":"2026-07-16","rain":{"main":0.00}},{"date":"2026-07-17","rain":{"main":0.50}},{"date":"2026-07-18","rain":{"main":0.00}},{"date":"2026-07-19","rain":{"main":0.00}},{"date":"2026-07-20","rain":{"main":0.00}}],"due_per_ha":5000.00},{"offset":16,"days":[{"date":"2026-07-22","rain":{"main":0.00}},{"date":"2026-07-23","rain":{"main":0.00}},{"date":"2026-07-24","rain":{"main":0.00}},{"date":"2026-07-25","rain":{"main":0.00}},{"date":"2026-07-26","rain":{"main":0.00}},{"date":"2026-07-27","rain":{"main":0.00}},{"date":"2026-07-28","rain":{"main":0.00}},{"date":"2026-07-29","rain":{"main":0.00}},{"date":"2026-07-30","rain":{"main":0.00}},{"date":"2026-07-31","rain":{"main":0.00}},{"date":"2026-08-01","rain":{"main":0.00}},{"date":"2026-08-02","rain":{"main":0.00}}],"due_per_ha":5000.00}],"downpours":[],"due_per_ha":16000.00,"paid_per_ha":12000.00},{"name":"Harvest","days":[{"date":"2026-08-05","rain":{"main":0.00}},{"date":"2026-08-06","rain":{"main":0.00}},{"date":"2026-08-07","rain":{"main":4.00}},{"date":"2026-08-08","rain":{"main":12.00}},{"date":"2026-08-09","rain":{"backup":74.00}},{"date":"2026-08-10","rain":{"main":48.50}},{"date":"2026-08-11","rain":{"main":9.00}},{"date":"2026-08-12","rain":{"main":0.00}},{"date":"2026-08-13","rain":{"main":0.00}},{"date":"2026-08-14","rain":{"main":0.00}},{"date":"2026-08-15","rain":{"main":2.00}},{"date":"2026-08-16","rain":{"main":0.00}},{"date":"2026-08-17","rain":{"main":0.00}},{"date":"2026-08-18","rain":{"main":0.00}},{"date":"2026-08-19","rain":{"main":0.00}}],"dry_spells":[],"downpours":[{"offset":4,"days":[{"date":"2026-08-09","rain":{"backup":74.00}},{"date":"2026-08-10","rain":{"main":48.50}}],"due_per_ha":4187.50}],"due_per_ha":4187.50,"paid_per_ha":4187.50}],"due_per_ha":16187.50,"paid_per_ha":16187.50,"farm_minimum":0.00,"top_up":0.00,"payout":24281.25,"provisional":true}
