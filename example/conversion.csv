kg_ha_per_cm,base_kg_ha
250,500
