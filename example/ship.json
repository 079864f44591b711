{
  "name": "MV Patient Heron",
  "beam_m": 32.26,
  "bow_length_m": 35,
  "laden_frontal_area_m2": 640,
  "wind_drag_coefficient": 0.85,
  "propulsive_efficiency": 0.7,
  "fuel_g_per_kwh": 175,
  "cleanings": ["2025-01-06", "2026-02-16"],
  "curves": [
    {
      "draft_m": 7,
      "points": [
        {"speed_kn": 9, "power_kw": 1750},
        {"speed_kn": 11, "power_kw": 3230},
        {"speed_kn": 13, "power_kw": 5490},
        {"speed_kn": 15, "power_kw": 8940}
      ]
    },
    {
      "draft_m": 13.5,
      "points": [
        {"speed_kn": 9, "power_kw": 2480},
        {"speed_kn": 11, "power_kw": 4590},
        {"speed_kn": 13, "power_kw": 7800},
        {"speed_kn": 14.5, "power_kw": 11280}
      ]
    }
  ]
}
