{"name": "Harbor District", "base_year": 2023, "last_year": 2024, "capture": {"City": 100, "County": 50}, "losses": "ignored", "partial_payments": "base_first", "admin_fee": 2.5, "surplus": "kept"}
