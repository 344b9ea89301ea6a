{"boiler": {"name": "boiler", "blowdown_kg_per_h": 0}, "ceiling_mg_per_kg": 5, "amines": [
 {"name": "a", "g_per_mol": 89.14, "pka": 9.69, "price_per_kg": 4, "pump": {"step_g_per_h": 0.025, "max_steps": 1000}},
 {"name": "b", "g_per_mol": 89.14, "pka": 10.1, "price_per_kg": 4, "pump": {"step_g_per_h": 0.009, "max_steps": 10}},
 {"name": "c", "g_per_mol": 61.08, "pka": 9.5, "price_per_kg": 4, "pump": {"step_g_per_h": 0.002, "max_steps": 100000}},
 {"name": "d", "g_per_mol": 17.03, "pka": 9.25, "price_per_kg": 5, "pump": {"step_g_per_h": 0.531, "max_steps": 1000}},
 {"name": "e", "g_per_mol": 87.12, "pka": 8.49, "price_per_kg": 0.81, "pump": {"step_g_per_h": 0.001, "max_steps": 100000}},
 {"name": "f", "g_per_mol": 99.17, "pka": 10.63, "price_per_kg": 4, "pump": {"step_g_per_h": 83.233, "max_steps": 10}}
], "lines": [
 {"name": "p", "upstream": "boiler", "condensate_kg_per_h": 2800, "co2_mg_per_kg": 3, "target_ph": 8.8},
 {"name": "q", "upstream": "p", "condensate_kg_per_h": 3059.467, "co2_mg_per_kg": 2.39, "target_ph": 8.8},
 {"name": "r", "upstream": "q", "condensate_kg_per_h": 2311.773, "co2_mg_per_kg": 1, "target_ph": 8.8},
 {"name": "s", "upstream": "p", "condensate_kg_per_h": 6532.697, "co2_mg_per_kg": 0, "target_ph": 8.8},
 {"name": "t", "upstream": "boiler", "condensate_kg_per_h": 14300, "co2_mg_per_kg": 3, "target_ph": 8.8}
]}
