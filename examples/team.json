{
  "rest": "11:00",
  "max_days_in_a_row": 5,
  "people": [
    {"name": "Ada", "max_hours": 37.5, "shifts": ["Full day"]},
    {"name": "Ben", "max_hours": 37.5, "shifts": ["Full day"]},
    {"name": "Chloe", "max_hours": 40},
    {"name": "Dev", "max_hours": 40},
    {"name": "Elena", "max_hours": 40, "away": ["2027-01-11", "2027-01-12"]},
    {"name": "Femi", "max_hours": 40},
    {"name": "Grace", "max_hours": 40},
    {"name": "Hugo", "max_hours": 40},
    {"name": "Ines", "max_hours": 37.5},
    {"name": "Jon", "max_hours": 37.5},
    {"name": "Kira", "max_hours": 32, "days": ["mon", "tue", "wed", "thu"]},
    {"name": "Luis", "max_hours": 24, "days": ["mon", "wed", "fri"]},
    {"name": "Mei", "max_hours": 20, "shifts": ["Half day"]},
    {"name": "Noor", "max_hours": 20, "shifts": ["Half day"]},
    {"name": "Omar", "max_hours": 20, "shifts": ["Half day"]},
    {"name": "Pia", "max_hours": 16, "shifts": ["Half day"]},
    {"name": "Raj", "max_hours": 12, "shifts": ["Half day"], "days": ["mon", "tue", "sat"]},
    {"name": "Sam", "max_hours": 8, "shifts": ["Half day"], "days": ["sat", "sun"]}
  ]
}
