{
  "ingredients": [
    {"ingredient": "flour", "amount": 2000, "unit": "cup"},
    {"ingredient": "sugar", "amount": 2000, "unit": "cup"},
    {"ingredient": "egg", "amount": 2000, "unit": "cup"},
    {"ingredient": "milk", "amount": 2000, "unit": "cup"},
    {"ingredient": "butter", "amount": 2000, "unit": "cup"},
    {"ingredient": "baking_powder", "amount": 2000, "unit": "cup"},
    {"ingredient": "flour", "amount": 2000, "unit": "cup"},
    {"ingredient": "sugar", "amount": 2000, "unit": "cup"},
    {"ingredient": "egg", "amount": 2000, "unit": "cup"},
    {"ingredient": "milk", "amount": 2000, "unit": "cup"},
    {"ingredient": "butter", "amount": 2000, "unit": "cup"},
    {"ingredient": "baking_powder", "amount": 2000, "unit": "cup"},
    {"ingredient": "flour", "amount": 2000, "unit": "cup"},
    {"ingredient": "sugar", "amount": 2000, "unit": "cup"},
    {"ingredient": "egg", "amount": 2000, "unit": "cup"},
    {"ingredient": "milk", "amount": 2000, "unit": "cup"},
    {"ingredient": "butter", "amount": 2000, "unit": "cup"},
    {"ingredient": "baking_powder", "amount": 2000, "unit": "cup"},
    {"ingredient": "flour", "amount": 2000, "unit": "cup"},
    {"ingredient": "sugar", "amount": 2000, "unit": "cup"},
    {"ingredient": "egg", "amount": 2000, "unit": "cup"},
    {"ingredient": "milk", "amount": 2000, "unit": "cup"},
    {"ingredient": "butter", "amount": 2000, "unit": "cup"},
    {"ingredient": "baking_powder", "amount": 2000, "unit": "cup"},
    {"ingredient": "flour", "amount": 2000, "unit": "cup"},
    {"ingredient": "sugar", "amount": 2000, "unit": "cup"},
    {"ingredient": "egg", "amount": 2000, "unit": "cup"},
    {"ingredient": "milk", "amount": 2000, "unit": "cup"},
    {"ingredient": "butter", "amount": 2000, "unit": "cup"},
    {"ingredient": "baking_powder", "amount": 2000, "unit": "cup"}
  ],
  "steps": [
    {"action": "add", "ingredient": "flour", "amount": 2000, "unit": "cup", "to": "bowl"},
    {"action": "add", "ingredient": "sugar", "amount": 2000, "unit": "cup", "to": "small_bowl"},
    {"action": "add", "ingredient": "egg", "amount": 2000, "unit": "cup", "to": "saucepan"},
    {"action": "add", "ingredient": "milk", "amount": 2000, "unit": "cup", "to": "skillet"},
    {"action": "add", "ingredient": "butter", "amount": 2000, "unit": "cup", "to": "tin"},
    {"action": "add", "ingredient": "baking_powder", "amount": 2000, "unit": "cup", "to": "bowl"},
    {"action": "add", "ingredient": "flour", "amount": 2000, "unit": "cup", "to": "small_bowl"},
    {"action": "add", "ingredient": "sugar", "amount": 2000, "unit": "cup", "to": "saucepan"},
    {"action": "add", "ingredient": "egg", "amount": 2000, "unit": "cup", "to": "skillet"},
    {"action": "add", "ingredient": "milk", "amount": 2000, "unit": "cup", "to": "tin"},
    {"action": "add", "ingredient": "butter", "amount": 2000, "unit": "cup", "to": "bowl"},
    {"action": "add", "ingredient": "baking_powder", "amount": 2000, "unit": "cup", "to": "small_bowl"},
    {"action": "add", "ingredient": "flour", "amount": 2000, "unit": "cup", "to": "saucepan"},
    {"action": "add", "ingredient": "sugar", "amount": 2000, "unit": "cup", "to": "skillet"},
    {"action": "add", "ingredient": "egg", "amount": 2000, "unit": "cup", "to": "tin"},
    {"action": "add", "ingredient": "milk", "amount": 2000, "unit": "cup", "to": "bowl"},
    {"action": "add", "ingredient": "butter", "amount": 2000, "unit": "cup", "to": "small_bowl"},
    {"action": "add", "ingredient": "baking_powder", "amount": 2000, "unit": "cup", "to": "saucepan"},
    {"action": "add", "ingredient": "flour", "amount": 2000, "unit": "cup", "to": "skillet"},
    {"action": "add", "ingredient": "sugar", "amount": 2000, "unit": "cup", "to": "tin"},
    {"action": "add", "ingredient": "egg", "amount": 2000, "unit": "cup", "to": "bowl"},
    {"action": "add", "ingredient": "milk", "amount": 2000, "unit": "cup", "to": "small_bowl"},
    {"action": "add", "ingredient": "butter", "amount": 2000, "unit": "cup", "to": "saucepan"},
    {"action": "add", "ingredient": "baking_powder", "amount": 2000, "unit": "cup", "to": "skillet"},
    {"action": "add", "ingredient": "flour", "amount": 2000, "unit": "cup", "to": "tin"},
    {"action": "add", "ingredient": "sugar", "amount": 2000, "unit": "cup", "to": "bowl"},
    {"action": "add", "ingredient": "egg", "amount": 2000, "unit": "cup", "to": "small_bowl"},
    {"action": "add", "ingredient": "milk", "amount": 2000, "unit": "cup", "to": "saucepan"},
    {"action": "add", "ingredient": "butter", "amount": 2000, "unit": "cup", "to": "skillet"},
    {"action": "bake", "celsius": 260, "until": {"minutes": 240}}
  ],
  "serve": "tin"
}
