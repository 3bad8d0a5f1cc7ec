{"vessel": "MV Kalliopi", "hatches": 5, "currency": "USD", "demurrage_per_day": 18000, "work_ends_notice": true, "exceptions": ["holiday", "sunday", "rain", "breakdown"], "exceptions_on_demurrage": ["breakdown"], "sharing": "reversible", "ports": [{"name": "Volos", "country": "GR", "time_zone": "Europe/Athens", "allowance": "24:00", "notice_period": "6:00"}, {"name": "Ravenna", "country": "IT", "time_zone": "Europe/Rome", "allowance": "48:00", "notice_period": "6:00"}]}
