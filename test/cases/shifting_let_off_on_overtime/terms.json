{
  "vessel": "MV Kalliopi",
  "hatches": 5,
  "currency": "USD",
  "demurrage_per_day": 18000,
  "work_ends_notice": true,
  "exceptions": ["holiday", "sunday", "rain", "breakdown", "shifting"],
  "exceptions_on_demurrage": ["sunday", "breakdown", "shifting"],
  "sharing": "carry_forward",
  "ports": [
    {"name": "Volos", "country": "GR", "time_zone": "Europe/Athens", "allowance": "8:00", "notice_period": "0:00", "weekend": "Fri 17:00 to Mon 08:00", "unless_used": true}
  ]
}
