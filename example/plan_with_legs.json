{
  "fuel_usd_per_tonne": 560,
  "share_of_days_at_sea": 0.7,
  "savings_until": "2028-06-01",
  "ports": [
    {"name": "Qingdao", "date": "2027-01-14", "cleaning_usd": 54000},
    {"name": "Singapore", "date": "2027-01-29", "cleaning_usd": 27000},
    {"name": "Santos", "date": "2027-03-08", "cleaning_usd": 33000},
    {"name": "Las Palmas", "date": "2027-06-12", "cleaning_usd": 29000},
    {"name": "Durban", "date": "2027-11-22", "cleaning_usd": 30000}
  ],
  "legs": [
    {"from": "2027-01-29", "until": "2027-03-08", "speed_kn": 10.5, "draft_m": 7},
    {"from": "2027-03-08", "until": "2027-04-20", "speed_kn": 0, "draft_m": 7}
  ]
}
