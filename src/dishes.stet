// The dishes that editors aim for, and how what a cook serves is judged.
import json { Json }
import ./kitchen/ingredients { Ingredient }
import ./kitchen/mixture { Mixture, Quality, Reading }

pub table Dish | brief: Str {
  white_sauce  | "A smooth, pale sauce that's thick enough for a lasagne, served hot."
  custard      | "A pouring custard that's thickened by egg alone, and hasn't curdled."
  rice         | "Tender, seasoned rice that's neither soggy nor stuck to the pan."
  caramel      | "An amber caramel sauce, rich with cream and cool enough to taste."
  butter_cake  | "A light, golden cake that's baked through, and cool enough to slice."
}

pub Dish is Json

// What a recipe for the dish may list.
pub table allowed(dish: Dish) -> List<Ingredient> {
  :white_sauce => [:butter, :flour, :milk, :cream, :salt]
  :custard     => [:egg, :sugar, :milk, :cream]
  :rice        => [:rice, :water, :salt, :butter]
  :caramel     => [:sugar, :water, :cream, :butter, :salt]
  :butter_cake => [:butter, :sugar, :egg, :flour, :baking_powder, :milk, :salt]
}

// Both ends of the range are on target.
pub data Target { quality: Quality, low: Reading, high: Reading } where low <= high

fn between(quality: Quality, low: Reading, high: Reading) -> Target {
  Target { quality, low, high }
}

pub fn targets(dish: Dish) -> List<Target> {
  own: List<Target> = match dish {
    :white_sauce => [
      between(:weight, 350, 650),
      between(:temperature, 60, 105),
      between(:fat, 6, 14),
      between(:salt, 0.3, 1),
      between(:lumps, 0, 5),
      between(:thickness, 42, 58),
      between(:doneness, 80, 100),
      between(:browning, 0, 10),
    ]
    :custard => [
      between(:weight, 450, 800),
      between(:water, 65, 85),
      between(:sugar, 7, 15),
      between(:thickness, 27, 45),
      between(:doneness, 45, 100),
      between(:curdling, 0, 5),
    ]
    :rice => [
      between(:weight, 400, 750),
      between(:temperature, 55, 105),
      between(:water, 55, 72),
      between(:salt, 0.3, 1),
      between(:doneness, 85, 100),
    ]
    :caramel => [
      between(:weight, 280, 480),
      between(:temperature, 20, 60),
      between(:water, 12, 32),
      between(:sugar, 40, 65),
      between(:fat, 12, 30),
      between(:browning, 20, 45),
    ]
    :butter_cake => [
      between(:weight, 500, 800),
      between(:temperature, 20, 45),
      between(:water, 22, 34),
      between(:sugar, 18, 32),
      between(:fat, 14, 28),
      between(:lumps, 0, 5),
      between(:doneness, 90, 100),
      between(:airiness, 32, 50),
      between(:toughness, 0, 15),
      between(:browning, 20, 45),
    ]
  }

  own + [between(:streaks, 0, 10), between(:scorching, 0, 8)]
}

pub data Miss { target: Target, is_high: Bool }

pub fn Miss.applies_to(self, food: Mixture) -> Bool {
  reading = food.reading(@target.quality)
  if @is_high { reading > @target.high } else { reading < @target.low }
}

// The claims' own version of `applies_to`, so that a slip in that is caught.
pub spec fn Miss.is_true_of(self, food: Mixture) -> Bool {
  reading = food.reading(@target.quality)
  not (@target.low <= reading <= @target.high) and @is_high == (@target.high < reading)
}

pub fn misses(aims: [Target], served: Mixture) -> List<Miss> {
  // Each target that's missed has a miss, on the side that the reading is, and there are no others.
  claim every miss: Miss {
    result.has(miss) == (aims.has(miss.target) and miss.is_true_of(served))
  }

  claim result.size
    == aims.count(target => not (target.low <= served.reading(target.quality) <= target.high))

  aims.filter_map(target => {
    reading = served.reading(target.quality)
    if target.low <= reading <= target.high {
      none
    } else {
      Miss { target, is_high: reading > target.high }
    }
  })
}
