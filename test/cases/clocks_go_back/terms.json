{"vessel": "MV Kalliopi", "hatches": 5, "currency": "USD", "demurrage_per_day": 18000, "work_ends_notice": false, "exceptions": ["holiday", "sunday", "rain", "breakdown"], "exceptions_on_demurrage": ["notice"], "sharing": "carry_forward", "ports": [{"name": "Volos", "country": "GR", "time_zone": "Europe/Athens", "allowance": "0:00", "notice_period": "7:00"}]}
