{
  "storm_depth_mm": 25,
  "required": { "retention_percent": 50, "sediment_removal_percent": 80 },
  "surfaces": {
    "roof": { "runoff_coefficient": 0.95, "sediment_mg_per_liter": 20 },
    "pavement": { "runoff_coefficient": 0.9, "sediment_mg_per_liter": 150 },
    "lawn": { "runoff_coefficient": 0.2, "sediment_mg_per_liter": 54.5 }
  },
  "feature_kinds": {
    "rain garden": {
      "credit": { "retention_percent": 80, "sediment_removal_percent": 75 },
      "drawdown_hours": 24,
      "siting": [
        { "measurement": "infiltration_mm_per_hour", "min": 13 },
        { "measurement": "water_table_clearance_m", "min": 0.6 },
        { "measurement": "building_setback_m", "min": 3 }
      ]
    },
    "swale": {
      "credit": { "retention_percent": 40, "sediment_removal_percent": 50 },
      "drawdown_hours": 24,
      "siting": [{ "measurement": "slope_percent", "min": 0.5, "max": 4 }]
    },
    "pond": {
      "credit": { "retention_percent": 0, "sediment_removal_percent": 80 },
      "siting": [{ "measurement": "building_setback_m", "min": 6 }]
    }
  }
}
