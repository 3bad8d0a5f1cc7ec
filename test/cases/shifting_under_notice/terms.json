{"vessel": "MV Kalliopi", "hatches": 5, "currency": "USD", "demurrage_per_day": 18000, "work_ends_notice": true, "exceptions": [], "exceptions_on_demurrage": [], "sharing": "carry_forward", "ports": [{"name": "Ravenna", "country": "IT", "time_zone": "Europe/Rome", "allowance": "24:00", "notice_period": "6:00", "office_hours": "08:00 to 17:00"}]}
