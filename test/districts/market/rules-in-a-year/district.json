{"name": "Market District", "base_year": 2023, "capture": {"City": 100}, "losses": "ignored", "partial_payments": "pro_rata", "admin_fee": 5, "surplus": "released"}
