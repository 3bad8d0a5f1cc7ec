{
  "vessel": "MV Kalliopi",
  "hatches": 5,
  "currency": "USD",
  "demurrage_per_day": 18000,
  "work_ends_notice": true,
  "exceptions": ["holiday", "sunday", "rain", "breakdown"],
  "exceptions_on_demurrage": ["sunday"],
  "sharing": "carry_forward",
  "ports": [
    {"name": "Limassol", "country": "CY", "time_zone": "Asia/Nicosia", "allowance": "2:00", "notice_period": "0:00", "weekend": "Fri 12:00 to Sun 03:30", "unless_used": true}
  ]
}
