{
  "boiler": {"name": "boiler", "blowdown_kg_per_h": 0},
  "ceiling_mg_per_kg": 15,
  "amines": [
    {"name": "morpholine", "g_per_mol": 87.12, "pka": 8.49, "price_per_kg": 3.1,
     "pump": {"step_g_per_h": 2, "max_steps": 100}, "deaerator_loss_percent": 20}
  ],
  "lines": [
    {"name": "main", "upstream": "boiler", "condensate_kg_per_h": 10000,
     "co2_mg_per_kg": 0.45, "target_ph": 8.5, "returned_percent": {"min": 75, "max": 100}}
  ]
}
