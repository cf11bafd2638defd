{
  "unit": "C",
  "latitude": 46.6,
  "longitude": -120.5,
  "orchards": [
    {
      "name": "Home Ranch",
      "drive_minutes": 2,
      "blocks": [
        {"name": "Creek cherries", "tolerates": -2.2, "also_count": [0, -3.9],
         "sensors": ["creek-1", "creek-2"], "pole": "creek-pole", "minutes_to_fan": 6},
        {"name": "House apples", "tolerates": -2.2,
         "sensors": ["house"], "pole": "house-pole", "minutes_to_fan": 4},
        {"name": "Bench pears", "tolerates": -2.8, "sensors": ["bench"]}
      ]
    },
    {
      "name": "Ortega's",
      "drive_minutes": 14,
      "blocks": [
        {"name": "Swale apricots", "tolerates": -2.2, "also_count": [-5.6],
         "sensors": ["swale-1", "swale-2"], "pole": "swale-pole", "minutes_to_fan": 5},
        {"name": "Pond peaches", "tolerates": -2.5, "sensors": ["pond"]}
      ]
    },
    {
      "name": "Windy Gap",
      "drive_minutes": 25,
      "blocks": [
        {"name": "Gap cherries", "tolerates": -2.2,
         "sensors": ["gap"], "pole": "gap-pole", "minutes_to_fan": 5},
        {"name": "Hilltop apples", "tolerates": -2.8, "sensors": ["top"]}
      ]
    }
  ]
}
