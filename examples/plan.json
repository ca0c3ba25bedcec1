{
  "areas": [
    { "name": "office roof", "surface": "roof", "area_m2": 400, "drains_to": "front garden" },
    { "name": "parking lot", "surface": "pavement", "area_m2": 800, "drains_to": "lot swale" },
    { "name": "driveway", "surface": "pavement", "area_m2": 120, "drains_to": "creek" }
  ],
  "features": [
    {
      "name": "front garden",
      "kind": "rain garden",
      "storage_liters": 9000,
      "footprint_m2": 30,
      "site": { "infiltration_mm_per_hour": 25, "water_table_clearance_m": 1.2, "building_setback_m": 4 },
      "drains_to": "street sewer"
    },
    {
      "name": "lot swale",
      "kind": "swale",
      "storage_liters": 12000,
      "footprint_m2": 60,
      "site": { "infiltration_mm_per_hour": 15, "slope_percent": 6 },
      "drains_to": "back garden"
    },
    {
      "name": "back garden",
      "kind": "rain garden",
      "storage_liters": 10000,
      "footprint_m2": 20,
      "site": { "infiltration_mm_per_hour": 15, "water_table_clearance_m": 0.9, "building_setback_m": 12 },
      "drains_to": "creek",
      "overflows_to": "low pond"
    },
    {
      "name": "low pond",
      "kind": "pond",
      "storage_liters": 8000,
      "footprint_m2": 25,
      "site": { "building_setback_m": 20 },
      "drains_to": "creek"
    }
  ],
  "outlets": ["street sewer", "creek"]
}
