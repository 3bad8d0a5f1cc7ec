{"vessel": "MV Kalliopi", "hatches": 5, "currency": "USD", "demurrage_per_day": 18000, "work_ends_notice": true, "exceptions": ["holiday", "sunday", "rain", "breakdown"], "exceptions_on_demurrage": ["breakdown"], "sharing": "carry_forward", "ports": [{"name": "Volos", "country": "GR", "time_zone": "Europe/Athens", "allowance": "48:00", "notice_period": "6:00"}]}
