{
  "target": {"percent": 80, "within_seconds": 20},
  "handle_seconds": 240,
  "patience_seconds": 90,
  "open": [{"days": ["mon", "tue", "wed", "thu", "fri"], "from": "8:00", "until": "17:00"}],
  "shifts": [
    {
      "name": "Full day",
      "length": "8:00",
      "starts": ["8:00-9:00"],
      "days": ["mon", "tue", "wed", "thu", "fri"],
      "max_per_day": 11,
      "breaks": [{"minutes": 30, "after": "3:00-5:00"}]
    },
    {"name": "Half day", "length": "4:00", "starts": ["8:00-9:30", "13:00"], "max_per_day": 7}
  ]
}
