{
  "ingredients": [
    {"ingredient": "flour", "amount": 100, "unit": "g"}
  ],
  "steps": [
    {"action": "add", "ingredient": "flour", "amount": 100, "unit": "g", "to": "tin"},
    {"action": "bake", "celsius": 140, "until": {"minutes": 1}}
  ],
  "serve": "tin"
}
