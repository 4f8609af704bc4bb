// The box of ingredients that a cook is sent, which holds exactly what the recipe lists.
import ./ingredients { Ingredient, Milligrams, Portion }

pub type Pantry { listed: List<Portion>, taken: Map<Ingredient, Int> }
  claim every ingredient, weight in @taken { 0 <= weight <= ingredients.total(@listed, ingredient) }

pub fn Pantry.new(listed: [Portion]) -> Pantry {
  claim every ingredient: Ingredient {
    result.stock(ingredient) == listed.sum(portion => portion.weight_of(ingredient))
  }

  Pantry { listed, taken: Map() }
}

pub fn Pantry.left(self, ingredient: Ingredient) -> Int {
  claim result >= 0
  claim result == @stock(ingredient)

  ingredients.total(@listed, ingredient) - (@taken.get(ingredient) else 0)
}

// What's left, by a sum that can't overflow, for a claim about a list of any size.
pub spec fn Pantry.stock(self, ingredient: Ingredient) -> Int {
  @listed.sum(portion => portion.weight_of(ingredient)) - (@taken.get(ingredient) else 0)
}

// Returns what the cook gets, which is less than they wanted if the box runs out.
pub fn Pantry.draw(edit self, ingredient: Ingredient, wanted: Milligrams) -> Milligrams {
  claim result == min(wanted, (old self).left(ingredient))
  claim every other: Ingredient {
    @left(other) == (old self).left(other) - if other == ingredient { result } else { 0 }
  }

  given = min(wanted, @left(ingredient))
  @taken[ingredient] = (@taken.get(ingredient) else 0) + given
  given
}
