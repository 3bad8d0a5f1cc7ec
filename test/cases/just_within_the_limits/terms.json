{
  "vessel": "MV Kalliopi",
  "hatches": 5,
  "currency": "USD",
  "demurrage_per_day": 18000,
  "work_ends_notice": true,
  "exceptions": ["holiday", "sunday", "rain", "breakdown"],
  "exceptions_on_demurrage": ["sunday"],
  "sharing": "carry_forward",
  "ports": [
    {"name": "Volos", "country": "GR", "time_zone": "Europe/Athens", "allowance": "48:00", "notice_period": "6:00", "weekend": "Thu 08:01 to Mon 08:00"},
    {"name": "Santos", "country": "IT", "time_zone": "America/Sao_Paulo", "allowance": "24:00", "notice_period": "6:00"}
  ]
}
