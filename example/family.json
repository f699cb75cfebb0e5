{
  "time_zone": "Europe/London",
  "first_days": ["2027-02-08", "2027-02-09"],
  "people": [
    {
      "name": "Amina",
      "fasting": true,
      "shifts": [
        {
          "days": ["mon-fri"],
          "hours": "09:45-17:45",
          "shorter_hours": "09:45-16:45",
          "commute_minutes": 35,
          "may_move_within": "08:00-18:00",
          "step_minutes": 15
        }
      ],
      "school_runs": [
        {"days": ["mon-fri"], "except": ["2027-02-15..2027-02-19"], "hours": "08:05-08:40"}
      ]
    },
    {
      "name": "Yusuf",
      "fasting": true,
      "shifts": [
        {"days": ["mon-tue"], "hours": "06:00-18:00", "commute_minutes": 25},
        {"days": ["thu"], "hours": "21:00-07:00", "commute_minutes": 25}
      ],
      "sleep": {"needs_minutes": 450}
    },
    {
      "name": "Idris",
      "fasting": false,
      "sleep": {"needs_minutes": 600, "night": "20:00-07:15"}
    }
  ]
}
