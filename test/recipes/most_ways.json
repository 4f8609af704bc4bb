{
  "ingredients": [
    {"ingredient": "flour", "amount": 500, "unit": "cup"},
    {"ingredient": "flour", "amount": 500, "unit": "cup"},
    {"ingredient": "flour", "amount": 500, "unit": "cup"},
    {"ingredient": "flour", "amount": 500, "unit": "cup"},
    {"ingredient": "flour", "amount": 500, "unit": "cup"},
    {"ingredient": "flour", "amount": 500, "unit": "cup"},
    {"ingredient": "flour", "amount": 500, "unit": "cup"},
    {"ingredient": "flour", "amount": 500, "unit": "cup"},
    {"ingredient": "flour", "amount": 500, "unit": "cup"},
    {"ingredient": "flour", "amount": 500, "unit": "cup"},
    {"ingredient": "flour", "amount": 500, "unit": "cup"},
    {"ingredient": "flour", "amount": 500, "unit": "cup"},
    {"ingredient": "flour", "amount": 500, "unit": "cup"},
    {"ingredient": "flour", "amount": 500, "unit": "cup"},
    {"ingredient": "flour", "amount": 500, "unit": "cup"},
    {"ingredient": "flour", "amount": 500, "unit": "cup"},
    {"ingredient": "flour", "amount": 500, "unit": "cup"},
    {"ingredient": "flour", "amount": 500, "unit": "cup"},
    {"ingredient": "flour", "amount": 500, "unit": "cup"},
    {"ingredient": "flour", "amount": 500, "unit": "cup"},
    {"ingredient": "flour", "amount": 500, "unit": "cup"},
    {"ingredient": "flour", "amount": 500, "unit": "cup"},
    {"ingredient": "flour", "amount": 500, "unit": "cup"},
    {"ingredient": "flour", "amount": 500, "unit": "cup"},
    {"ingredient": "flour", "amount": 500, "unit": "cup"},
    {"ingredient": "flour", "amount": 500, "unit": "cup"},
    {"ingredient": "flour", "amount": 500, "unit": "cup"},
    {"ingredient": "flour", "amount": 500, "unit": "cup"},
    {"ingredient": "flour", "amount": 500, "unit": "cup"},
    {"ingredient": "flour", "amount": 500, "unit": "cup"}
  ],
  "steps": [
    {"action": "add", "ingredient": "flour", "amount": 500, "unit": "cup", "to": "bowl"},
    {"action": "add", "ingredient": "flour", "amount": 500, "unit": "cup", "to": "small_bowl"},
    {"action": "add", "ingredient": "flour", "amount": 500, "unit": "cup", "to": "saucepan"},
    {"action": "add", "ingredient": "flour", "amount": 500, "unit": "cup", "to": "tin"},
    {"action": "add", "ingredient": "flour", "amount": 500, "unit": "cup", "to": "bowl"},
    {"action": "add", "ingredient": "flour", "amount": 500, "unit": "cup", "to": "small_bowl"},
    {"action": "add", "ingredient": "flour", "amount": 500, "unit": "cup", "to": "saucepan"},
    {"action": "add", "ingredient": "flour", "amount": 500, "unit": "cup", "to": "tin"},
    {"action": "add", "ingredient": "flour", "amount": 500, "unit": "cup", "to": "bowl"},
    {"action": "add", "ingredient": "flour", "amount": 500, "unit": "cup", "to": "small_bowl"},
    {"action": "add", "ingredient": "flour", "amount": 500, "unit": "cup", "to": "saucepan"},
    {"action": "add", "ingredient": "flour", "amount": 500, "unit": "cup", "to": "tin"},
    {"action": "add", "ingredient": "flour", "amount": 500, "unit": "cup", "to": "bowl"},
    {"action": "add", "ingredient": "flour", "amount": 500, "unit": "cup", "to": "small_bowl"},
    {"action": "add", "ingredient": "flour", "amount": 500, "unit": "cup", "to": "saucepan"},
    {"action": "add", "ingredient": "flour", "amount": 500, "unit": "cup", "to": "tin"},
    {"action": "add", "ingredient": "flour", "amount": 500, "unit": "cup", "to": "bowl"},
    {"action": "add", "ingredient": "flour", "amount": 500, "unit": "cup", "to": "small_bowl"},
    {"action": "add", "ingredient": "flour", "amount": 500, "unit": "cup", "to": "saucepan"},
    {"action": "add", "ingredient": "flour", "amount": 500, "unit": "cup", "to": "tin"},
    {"action": "add", "ingredient": "flour", "amount": 500, "unit": "cup", "to": "bowl"},
    {"action": "add", "ingredient": "flour", "amount": 500, "unit": "cup", "to": "small_bowl"},
    {"action": "add", "ingredient": "flour", "amount": 500, "unit": "cup", "to": "saucepan"},
    {"action": "add", "ingredient": "flour", "amount": 500, "unit": "cup", "to": "skillet",
     "otherwise": [{"action": "add", "ingredient": "flour", "amount": 500, "unit": "cup", "to": "tin"}]},
    {"action": "heat", "vessel": "saucepan", "flame": "low", "until": {"celsius": 20},
     "otherwise": [{"action": "add", "ingredient": "flour", "amount": 500, "unit": "cup", "to": "tin"}]},
    {"action": "heat", "vessel": "saucepan", "flame": "low", "covered": true, "until": {"minutes": 0.1},
     "otherwise": [{"action": "add", "ingredient": "flour", "amount": 500, "unit": "cup", "to": "tin"}]},
    {"action": "bake", "celsius": 50, "until": {"sign": "brown"}, "at_most": 239}
  ],
  "serve": "tin"
}
