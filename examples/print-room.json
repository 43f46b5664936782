{
  "dates": "2027-03-01/2028-02-28",
  "galleries": [
    {
      "name": "Print Room",
      "opening": [
        {"on": ["tue", "wed", "thu", "fri", "sat", "sun"], "hours": "10:00-17:00"},
        {"on": ["fri"], "during": "2027-06-01/2027-08-31", "hours": "17:00-21:00"}
      ],
      "closures": ["2027-12-24/2027-12-26"],
      "cleaning": [{"on": ["mon"], "hours": "08:00-09:00", "lux": 200, "case_lights": false}],
      "events": [{"on": ["2027-05-15"], "hours": "19:00-01:00", "lux": 30, "case_lights": true}]
    }
  ],
  "cases": [
    {
      "name": "Watercolors",
      "gallery": "Print Room",
      "lux": 50,
      "approved": ["Harbor at Dawn", "Iris Study", "Salt Marsh"],
      "showing": {"object": "Harbor at Dawn", "since": "2027-01-04"}
    },
    {"name": "Textiles", "gallery": "Print Room", "lux": 40, "approved": ["Silk Robe", "Sampler"]}
  ],
  "objects": [
    {"name": "Harbor at Dawn", "allowance": {"lux_hours": 50000, "years": 5}, "rest_days": 365},
    {
      "name": "Iris Study",
      "allowance": {"lux_hours": 75000, "years": 5},
      "rest_days": 365,
      "past_displays": [{"dates": "2024-02-01/2024-04-30", "lux": 50, "minutes_per_day": 480}]
    },
    {"name": "Salt Marsh", "allowance": {"lux_hours": 75000, "years": 5}, "rest_days": 180},
    {"name": "Silk Robe", "allowance": {"lux_hours": 36000, "years": 3}, "rest_days": 730},
    {
      "name": "Sampler",
      "allowance": {"lux_hours": 90000, "years": 3},
      "rest_days": 365,
      "past_displays": [{"dates": "2026-06-01/2026-08-03", "case": "Textiles"}]
    }
  ]
}
