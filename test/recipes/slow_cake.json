{
  "ingredients": [
    {"ingredient": "flour", "amount": 2.24, "unit": "g"},
    {"ingredient": "sugar", "amount": 409, "unit": "g"}
  ],
  "steps": [
    {"action": "add", "ingredient": "flour", "amount": 0.56, "unit": "g", "to": "tin"},
    {"action": "bake", "celsius": 104, "until": {"minutes": 17.6}},
    {"action": "add", "ingredient": "sugar", "amount": 100, "unit": "g", "to": "tin"},
    {"action": "pour", "from": "tin", "to": "bowl"},
    {"action": "add", "ingredient": "flour", "amount": 0.56, "unit": "g", "to": "tin"},
    {"action": "bake", "celsius": 104, "until": {"minutes": 15.6}},
    {"action": "add", "ingredient": "sugar", "amount": 100, "unit": "g", "to": "tin"},
    {"action": "pour", "from": "tin", "to": "small_bowl"},
    {"action": "add", "ingredient": "flour", "amount": 0.56, "unit": "g", "to": "tin"},
    {"action": "bake", "celsius": 104, "until": {"minutes": 15.6}},
    {"action": "add", "ingredient": "sugar", "amount": 100, "unit": "g", "to": "tin"},
    {"action": "pour", "from": "tin", "to": "saucepan"},
    {"action": "add", "ingredient": "flour", "amount": 0.56, "unit": "g", "to": "tin"},
    {"action": "bake", "celsius": 104, "until": {"minutes": 15.6}},
    {"action": "add", "ingredient": "sugar", "amount": 100, "unit": "g", "to": "tin"},
    {"action": "add", "ingredient": "sugar", "amount": 1, "unit": "g", "to": "skillet",
     "otherwise": [{"action": "rest", "vessel": "bowl", "until": {"minutes": 0.5}}]},
    {"action": "rest", "vessel": "bowl", "until": {"celsius": 200}, "at_most": 1,
     "otherwise": [{"action": "rest", "vessel": "bowl", "until": {"minutes": 0.6}}]},
    {"action": "heat", "vessel": "saucepan", "flame": "low", "covered": true, "until": {"minutes": 0.1},
     "otherwise": [{"action": "rest", "vessel": "bowl", "until": {"minutes": 0.7}}]},
    {"action": "add", "ingredient": "sugar", "amount": 1, "unit": "g", "to": "tin"},
    {"action": "add", "ingredient": "sugar", "amount": 1, "unit": "g", "to": "tin"},
    {"action": "add", "ingredient": "sugar", "amount": 1, "unit": "g", "to": "tin"},
    {"action": "add", "ingredient": "sugar", "amount": 1, "unit": "g", "to": "tin"},
    {"action": "add", "ingredient": "sugar", "amount": 1, "unit": "g", "to": "tin"},
    {"action": "add", "ingredient": "sugar", "amount": 1, "unit": "g", "to": "tin"},
    {"action": "add", "ingredient": "sugar", "amount": 1, "unit": "g", "to": "tin"},
    {"action": "add", "ingredient": "sugar", "amount": 1, "unit": "g", "to": "tin"},
    {"action": "bake", "celsius": 140, "until": {"minutes": 174}}
  ],
  "serve": "tin"
}
