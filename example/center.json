{
  "accept_minutes": 10,
  "late_share": 25,
  "skills": { "billing": 60, "network": 30 },
  "clients": {
    "thames": {
      "share": 100,
      "within_hours": 2,
      "calendar": {
        "zone": "Europe/London",
        "hours": ["mon-fri 09:00-17:00"],
        "holidays": ["2027-01-01", "2027-03-26"]
      }
    },
    "rhein": {
      "share": 60,
      "within_hours": 2,
      "calendar": {
        "zone": "Europe/Berlin",
        "hours": ["mon-thu 08:00-18:00", "fri 08:00-14:00"]
      },
      "severities": { "urgent": { "share": 95, "within_hours": 1 } }
    }
  },
  "shifts": {
    "day": { "zone": "Asia/Kolkata", "hours": ["mon-fri 10:00-18:00"], "holidays": ["2027-01-26"] },
    "evening": { "zone": "Asia/Kolkata", "hours": ["mon-fri 18:00-02:00"] }
  },
  "staff": {
    "asha": { "shift": "day", "skills": ["billing"] },
    "bala": { "shift": "day", "skills": ["network"] },
    "chitra": { "shift": "evening", "skills": ["billing", "network"] }
  }
}
