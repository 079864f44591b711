{
  "fuel_usd_per_tonne": 560,
  "share_of_days_at_sea": 0.7,
  "savings_until": "2027-09-01",
  "ports": [
    {"name": "Port Hedland", "date": "2026-12-28", "cleaning_usd": 61000},
    {"name": "Qingdao", "date": "2027-01-14", "cleaning_usd": 54000},
    {"name": "Singapore", "date": "2027-01-29", "cleaning_usd": 27000},
    {"name": "Santos", "date": "2027-03-08", "cleaning_usd": 33000},
    {"name": "Rotterdam", "date": "2027-06-20", "cleaning_usd": 92000},
    {"name": "Norfolk", "date": "2027-07-19", "cleaning_usd": 40000}
  ]
}
