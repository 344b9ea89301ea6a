{
  "boiler": {"name": "boiler", "blowdown_kg_per_h": 800},
  "ceiling_mg_per_kg": 15,
  "amines": [
    {"name": "morpholine", "g_per_mol": 87.12, "pka": 8.49, "price_per_kg": 3.10,
     "pump": {"step_g_per_h": 2, "max_steps": 100}, "deaerator_loss_percent": 5},
    {"name": "deae", "g_per_mol": 117.19, "pka": 9.87, "price_per_kg": 4.20,
     "pump": {"step_g_per_h": 2, "max_steps": 100}, "deaerator_loss_percent": 10},
    {"name": "cyclohexylamine", "g_per_mol": 99.17, "pka": 10.63, "price_per_kg": 5.60,
     "pump": {"step_g_per_h": 1.5, "max_steps": 100}, "deaerator_loss_percent": 20}
  ],
  "lines": [
    {"name": "header", "upstream": "boiler", "condensate_kg_per_h": 3000, "co2_mg_per_kg": 0.3, "target_ph": 8.5,
     "returned_percent": {"min": 90, "max": 100}},
    {"name": "dryers", "upstream": "header", "condensate_kg_per_h": 8000, "co2_mg_per_kg": 1.5, "target_ph": 8.5,
     "returned_percent": {"min": 75, "max": 85}},
    {"name": "heating", "upstream": "header", "condensate_kg_per_h": 6000, "co2_mg_per_kg": 0.8, "target_ph": 8.5,
     "returned_percent": {"min": 60, "max": 80}},
    {"name": "tank farm", "upstream": "heating", "condensate_kg_per_h": 3000, "co2_mg_per_kg": 4, "target_ph": 8.5}
  ]
}
