{
  "sanitation_minutes": 20,
  "rooms": [
    { "name": "Wash room", "tubs": ["Tub 1", "Tub 2"], "dryers": ["Dryer 1", "Dryer 2"] },
    { "name": "Styling room", "tables": ["Table 1", "Table 2"], "kennels": ["Crate 1"] },
    { "name": "Back room", "kennels": ["Kennel 1", "Kennel 2", "Kennel 3"] },
    { "name": "Quiet room", "tables": ["Table 3"], "kennels": ["Cubby 1", "Cubby 2"] }
  ]
}
