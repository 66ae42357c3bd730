{
  "name": "Riverside Downtown District",
  "base_year": 2023,
  "last_year": 2043,
  "capture": { "City": 100, "County": 50 },
  "losses": "offset",
  "partial_payments": "pro_rata",
  "admin_fee": 2,
  "surplus": "kept"
}
