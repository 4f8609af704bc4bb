// The dozen cooks. Every revision of every recipe goes to these, and nothing about them is random.
import json { Json }
import ./ingredients { Milligrams, Portion }

// What only some kitchens have. All have a hob, an oven, two bowls, a saucepan and a baking tin.
pub type Equipment = scales | mixer | thermometer | lid | skillet

// `heat_capacity` is in joules for each degree, and `hot_spots` scales how soon food catches.
pub table Pans | heat_capacity: F64 | hot_spots: F64 {
  thin         | 250.0              | 1.5
  steel        | 450.0              | 1.0
  cast_iron    | 900.0              | 0.7
}

// `absorbs` scales how much of the oven's heat reaches the food.
pub table Tin | absorbs: F64 {
  shiny       | 0.9
  gray        | 1.0
  black       | 1.12
}

// Whether a cook sees a sign before or after the test kitchen would.
pub table Eye | lateness: F64 {
  eager       | -1.0
  fair        | 0.0
  cautious    | 1.0
}

// The defaults here and in Habits are the test kitchen's.
pub data Kitchen {
  equipment: List<Equipment>,
  oven_error_celsius: Int = 0,
  oven_degrees_per_minute: Int = 16,
  has_fan_oven: Bool = false,
  hob_watts: Int = 1_200,
  pans: Pans = :steel,
  saucepan_cm: Int = 18,
  tin: Tin = :gray,
  tin_cm: Int = 20,
}

pub type Percent = Int where -40 <= it <= 40
pub type Interval = Int where it > 0

pub data Habits {
  dry_error_percent: Percent = 0,
  wet_error_percent: Percent = 0,
  eye: Eye = :fair,
  // How often they look for a sign when they aren't standing over the mixture with a spoon.
  seconds_between_looks: Interval = 15,
}

pub data Cook is Json { name: Literal, about: Text, kitchen: Kitchen, habits: Habits }

// What the cook measures out when a step asks for `portion`.
pub fn Cook.measure(self, portion: Portion) -> Milligrams {
  // Scales weigh exactly. Without them, grams are twice as far out as the cook's cups are.
  claim if portion.unit is :g {
    guess: Int = match portion.ingredient.form {
      :dry => 100 + 2 * @habits.dry_error_percent
      :wet => 100 + 2 * @habits.wet_error_percent
      :firm => 100
    }

    result
      == if @kitchen.equipment.has(:scales) {
        Int(portion.weight())
      } else {
        portion.weight() * guess / 100
      }
  }

  habit: Int = match portion.ingredient.form {
    :dry => @habits.dry_error_percent
    :wet => @habits.wet_error_percent
    :firm => 0
  }

  error_percent = match portion.unit {
    :whole => 0
    :g => if @kitchen.equipment.has(:scales) { 0 } else { 2 * habit }
    :tsp | :tbsp | :cup => habit
  }

  portion.weight() * (100 + error_percent) / 100
}

// Has everything and no quirks. It isn't one of the dozen, and is only used to explain their
// failures.
pub const test_kitchen = Cook {
  name: "test_kitchen",
  about: "Everything here is calibrated, and somebody is always watching the pan.",
  kitchen: Kitchen { equipment: [:scales, :mixer, :thermometer, :lid, :skillet] },
  habits: Habits {},
}

pub const dozen: List<Cook> = [
  Cook {
    name: "agnes",
    about: "A retired chemist, who weighs everything and trusts nothing until she is sure.",
    kitchen: Kitchen { equipment: [:scales, :thermometer, :lid, :skillet], tin: :shiny },
    habits: Habits { eye: :cautious },
  },
  Cook {
    name: "bruno",
    about: "Digs the cup into the bag, and has a hob that he bought from a restaurant.",
    kitchen: Kitchen { equipment: [:mixer, :lid, :skillet], hob_watts: 1_700, saucepan_cm: 20 },
    habits: Habits { dry_error_percent: 15, wet_error_percent: -5, seconds_between_looks: 30 },
  },
  Cook {
    name: "chidi",
    about: "A student with one thin saucepan, whose lid went with the last tenant.",
    kitchen: Kitchen {
      equipment: [],
      oven_error_celsius: 10,
      pans: :thin,
      saucepan_cm: 16,
      tin: :black,
    },
    habits: Habits {
      dry_error_percent: -5,
      wet_error_percent: 8,
      eye: :eager,
      seconds_between_looks: 45,
    },
  },
  Cook {
    name: "dolores",
    about: "Her oven was a wedding present, and is in no more of a hurry than she is.",
    kitchen: Kitchen {
      equipment: [:scales, :lid, :skillet],
      oven_error_celsius: -20,
      oven_degrees_per_minute: 8,
      hob_watts: 950,
      pans: :cast_iron,
    },
    habits: Habits { dry_error_percent: -8, seconds_between_looks: 60 },
  },
  Cook {
    name: "emeka",
    about: "Owns every gadget, and has never found the switch that stops the oven's fan.",
    kitchen: Kitchen {
      equipment: [:scales, :mixer, :thermometer, :lid, :skillet],
      oven_degrees_per_minute: 24,
      has_fan_oven: true,
      hob_watts: 1_500,
    },
    habits: Habits { dry_error_percent: 4 },
  },
  Cook {
    name: "fern",
    about: "Is a little sparing with every spoonful, in case it should be needed later.",
    kitchen: Kitchen { equipment: [:lid, :skillet], oven_error_celsius: -10, hob_watts: 1_050 },
    habits: Habits { dry_error_percent: -14, eye: :eager, seconds_between_looks: 30 },
  },
  Cook {
    name: "gustav",
    about: "Reads while he cooks, and looks up at the end of the page.",
    kitchen: Kitchen { equipment: [:scales, :mixer, :lid, :skillet], oven_error_celsius: 5 },
    habits: Habits { wet_error_percent: 5, seconds_between_looks: 180 },
  },
  Cook {
    name: "hana",
    about: "Lives on a boat, with a weak burner and the narrowest pans that she could find.",
    kitchen: Kitchen {
      equipment: [:scales, :lid],
      oven_error_celsius: -5,
      oven_degrees_per_minute: 11,
      hob_watts: 750,
      saucepan_cm: 14,
      tin_cm: 18,
    },
    habits: Habits { wet_error_percent: -4 },
  },
  Cook {
    name: "ines",
    about: "Usually feeds nine, so whatever she makes lies thin in the pan.",
    kitchen: Kitchen {
      equipment: [:mixer, :thermometer, :lid, :skillet],
      hob_watts: 1_400,
      saucepan_cm: 24,
      tin_cm: 23,
    },
    habits: Habits { dry_error_percent: 8, wet_error_percent: 8, seconds_between_looks: 60 },
  },
  Cook {
    name: "jasper",
    about: "Believes the dial on his oven, which has been lying to him for years.",
    kitchen: Kitchen {
      equipment: [:scales, :mixer, :lid, :skillet],
      oven_error_celsius: 22,
      tin: :black,
    },
    habits: Habits { dry_error_percent: 6, seconds_between_looks: 45 },
  },
  Cook {
    name: "kavya",
    about: "Reads the measuring jug from above, and so stops pouring too soon.",
    kitchen: Kitchen {
      equipment: [:thermometer, :lid, :skillet],
      pans: :cast_iron,
      saucepan_cm: 20,
      tin: :shiny,
    },
    habits: Habits { wet_error_percent: -12, eye: :cautious, seconds_between_looks: 30 },
  },
  Cook {
    name: "lowell",
    about: "Is hungry now, and thinks that it looks about done.",
    kitchen: Kitchen {
      equipment: [:scales, :mixer, :skillet],
      hob_watts: 1_350,
      pans: :thin,
      tin_cm: 22,
    },
    habits: Habits { dry_error_percent: 10, wet_error_percent: -6, eye: :eager },
  },
]
