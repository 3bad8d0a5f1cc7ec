{"vessel": "MV Kalliopi", "hatches": 7, "currency": "USD", "demurrage_per_day": 12345.67, "work_ends_notice": true, "exceptions": ["holiday", "sunday", "rain", "breakdown"], "exceptions_on_demurrage": ["breakdown"], "sharing": "carry_forward", "ports": [{"name": "Volos", "country": "GR", "time_zone": "Europe/Athens", "allowance": "1:01", "notice_period": "0:00"}]}
