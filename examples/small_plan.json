{
  "areas": [{ "name": "lot", "surface": "pavement", "area_m2": 400, "drains_to": "garden" }],
  "features": [
    {
      "name": "garden",
      "kind": "rain garden",
      "storage_liters": 6000,
      "footprint_m2": 20,
      "site": { "infiltration_mm_per_hour": 25, "water_table_clearance_m": 1.2, "building_setback_m": 4 },
      "drains_to": "creek"
    }
  ],
  "outlets": ["creek"]
}
