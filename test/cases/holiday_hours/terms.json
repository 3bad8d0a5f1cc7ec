{
  "vessel": "MV Kalliopi",
  "hatches": 5,
  "currency": "USD",
  "demurrage_per_day": 18000,
  "work_ends_notice": true,
  "exceptions": ["holiday", "sunday", "rain", "breakdown"],
  "exceptions_on_demurrage": ["breakdown"],
  "sharing": "carry_forward",
  "ports": [
    {"name": "Brake", "country": "DE", "time_zone": "Europe/Berlin", "allowance": "4:00", "notice_period": "0:00", "holiday_hours": "17:00 to 08:00"},
    {"name": "Volos", "country": "GR", "time_zone": "Europe/Athens", "allowance": "12:00", "notice_period": "0:00", "holiday_hours": "12:00 to 06:00"}
  ]
}
