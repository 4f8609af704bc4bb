// Ingredients, and the amounts that a recipe gives of them.
import json { Json }

// `teaspoon` is the weight of a level one, in tenths of a gram.
pub table Ingredient | form: Form | teaspoon: u8 {
  flour              | :dry       | 26
  sugar              | :dry       | 42
  rice               | :dry       | 39
  salt               | :dry       | 60
  baking_powder      | :dry       | 40
  butter             | :firm      | 47
  egg                | :wet       | 51
  milk               | :wet       | 51
  cream              | :wet       | 50
  water              | :wet       | 50
}

pub Ingredient is Json

// Cooks heap or skimp dry things, and misjudge the line on a jug, but cut butter true.
pub type Form = dry | wet | firm

pub type Unit = g | tsp | tbsp | cup | whole

pub type Hundredths = Decimal(2)
pub type Amount = Hundredths where 0 < it <= 2_000

pub data Portion is Json { ingredient: Ingredient, amount: Amount, unit: Unit }
  where unit is not :whole or ingredient is :egg, "only eggs are counted whole"

// Weights are whole milligrams, so that the parts of a divided ingredient add up exactly.
pub type Milligrams = Int where 0 <= it <= 2_000_000_000

pub fn Portion.weight(self) -> Milligrams {
  claim 0 < result <= 600_000_000

  teaspoon = Int(@ingredient.teaspoon)
  tenths_of_a_gram = match @unit {
    :g => 10
    :tsp => teaspoon
    :tbsp => 3 * teaspoon
    :cup => 48 * teaspoon
    :whole => 500
  }

  @amount.units * tenths_of_a_gram
}

pub spec fn Portion.weight_of(self, ingredient: Ingredient) -> Int {
  if @ingredient == ingredient { @weight() } else { 0 }
}

// How many milligrams of `ingredient` the portions come to. A list may name an ingredient twice.
pub fn total(portions: [Portion], ingredient: Ingredient) -> Int {
  claim result >= 0
  claim result == portions.sum(portion => portion.weight_of(ingredient))
  claim (result == 0) == every portion in portions { portion.ingredient != ingredient }

  portions.sum(portion => if portion.ingredient == ingredient { portion.weight() } else { 0 })
}

pub fn grams(milligrams: Int) -> F64 { F64(milligrams) / 1000.0 }
