// The recipes that tests share. Each dish has a first draft that works in the test kitchen, and a
// reliable method that works for all twelve cooks.
import ./dishes { Dish }
import ./kitchen/ingredients { Amount, Portion }
import ./kitchen/manuscript { Manuscript, plain }
import ./kitchen/method { Method, Step }
import ./kitchen/writing {
  add, bake, heat, limited, method_of, pour, preheat, rest, stir, whisk, with_fallback, with_step,
}

pub fn first_draft(dish: Dish) -> Method {
  match dish {
    :white_sauce => white_sauce([heat(:saucepan, :medium, :minutes(7), stirring: true)])
    :custard => custard([heat(:saucepan, :medium, :minutes(7.5), stirring: true)])
    :rice => rice([
      heat(:saucepan, :medium, :minutes(7)),
      heat(:saucepan, :low, :minutes(14), covered: true),
    ])
    :caramel => caramel([heat(:saucepan, :medium, :minutes(6.5))])
    :butter_cake => butter_cake([preheat(180, :minutes(10)), bake(180, :minutes(32))])
  }
}

pub fn reliable(dish: Dish) -> Method {
  match dish {
    :white_sauce => white_sauce([
      heat(:saucepan, :medium, :sign(:cooked_through), stirring: true),
      heat(:saucepan, :medium, :sign(:thick), stirring: true),
    ])
    :custard => custard([heat(:saucepan, :low, :sign(:coats_spoon), stirring: true)])
    :rice => rice([
      heat(:saucepan, :medium, :sign(:boiling), stirring: true),
      heat(:saucepan, :low, :sign(:cooked_through), stirring: true),
    ])
    :caramel => caramel([heat(:saucepan, :medium, :sign(:brown), stirring: true)])
    :butter_cake => butter_cake([
      stir(:tin, :minutes(0.5)),
      preheat(170, :sign(:oven_ready)),
      bake(170, :sign(:cooked_through)),
      bake(170, :sign(:golden)),
    ])
  }
}

// Works for all twelve cooks, though step 8 stirs for a set time.
pub const stirred_cake = with_step(cake_by_signs, 8, stir(:bowl, :minutes(1.6)))

pub const cake_by_signs = butter_cake([
  preheat(170, :sign(:oven_ready)),
  bake(170, :sign(:cooked_through)),
  bake(170, :sign(:golden)),
])

// `cooking` begins at step 7.
pub fn white_sauce(cooking: List<Step>) -> Method {
  roux: List<Step> = [
    add(40, :g, :butter, :saucepan),
    heat(:saucepan, :low, :sign(:melted), stirring: true),
    add(5, :tbsp, :flour, :saucepan),
    stir(:saucepan, :sign(:smooth)),
    add(2, :cup, :milk, :saucepan),
    add(0.5, :tsp, :salt, :saucepan),
  ]

  method_of(roux + cooking, :saucepan)
}

// `cooking` begins at step 4.
pub fn custard(cooking: List<Step>) -> Method {
  base: List<Step> = [
    add(4, :whole, :egg, :saucepan),
    add(6, :tbsp, :sugar, :saucepan),
    add(2, :cup, :milk, :saucepan),
  ]
  method_of(base + cooking, :saucepan)
}

// `cooking` begins at step 5.
pub fn rice(cooking: List<Step>) -> Method {
  base: List<Step> = [
    add(1, :cup, :rice, :saucepan),
    add(1.6, :cup, :water, :saucepan),
    add(0.5, :tsp, :salt, :saucepan),
    stir(:saucepan, :sign(:smooth)),
  ]

  method_of(base + cooking, :saucepan)
}

// `browning` begins at step 2.
pub fn caramel(browning: List<Step>) -> Method {
  finish: List<Step> = [
    add(0.8, :cup, :cream, :saucepan),
    stir(:saucepan, :sign(:smooth)),
    rest(:saucepan, :sign(:cool)),
  ]
  method_of([add(1, :cup, :sugar, :saucepan)] + browning + finish, :saucepan)
}

// `baking` begins at step 10.
pub fn butter_cake(baking: List<Step>) -> Method {
  batter: List<Step> = [
    add(125, :g, :butter, :bowl),
    add(0.75, :cup, :sugar, :bowl),
    whisk(:bowl, :sign(:fluffy)),
    add(2, :whole, :egg, :bowl),
    add(0.5, :cup, :milk, :bowl),
    add(1.5, :cup, :flour, :bowl),
    add(2, :tsp, :baking_powder, :bowl),
    stir(:bowl, :sign(:smooth)),
    pour(:bowl, :tin),
  ]

  method_of(batter + baking + [rest(:tin, :sign(:cool))], :tin)
}

pub fn rice_with_no_lid(cups_listed: Amount = 1.85) -> Manuscript {
  covered = rice([
    heat(:saucepan, :medium, :sign(:boiling)),
    heat(:saucepan, :low, :minutes(18), covered: true),
    rest(:saucepan, :minutes(5)),
  ])

  var listed: List<Portion> = covered.ingredients
  listed[1] = Portion { ingredient: :water, amount: cups_listed, unit: :cup }
  with_fallback(plain(Method { ..covered, ingredients: listed }), 6, [
    add(0.25, :cup, :water, :saucepan),
    heat(:saucepan, :low, :sign(:cooked_through), stirring: true),
  ])
}

pub const until_it_coats = heat(:saucepan, :low, :sign(:coats_spoon), stirring: true)

pub fn custard_with_no_thermometer(fallback: List<Step>) -> Manuscript {
  with_fallback(plain(custard([heat(:saucepan, :low, :celsius(82), stirring: true)])), 4, fallback)
}

// `browning` is the fallback of step 2.
pub fn caramel_with_no_skillet(
  browning: Step? = heat(:saucepan, :medium, :sign(:brown), stirring: true),
) -> Manuscript {
  steps: List<Step> = [
    add(1, :cup, :sugar, :skillet),
    heat(:skillet, :medium, :sign(:brown), stirring: true),
    pour(:skillet, :bowl),
    add(0.8, :cup, :cream, :bowl),
    stir(:bowl, :sign(:smooth)),
    limited(rest(:bowl, :sign(:cool)), 20),
  ]

  var manuscript =
    with_fallback(plain(method_of(steps, :bowl)), 1, [add(1, :cup, :sugar, :saucepan)])
  if browning is some(step) { manuscript = with_fallback(manuscript, 2, [step]) }
  with_fallback(manuscript, 3, [pour(:saucepan, :bowl)])
}

// The list has no sugar to spare for step 4.
pub fn caramel_sweetened_twice() -> Method {
  steps: List<Step> = [
    add(1, :cup, :sugar, :saucepan),
    heat(:saucepan, :medium, :sign(:brown), stirring: true),
    add(0.8, :cup, :cream, :saucepan),
    add(1, :tbsp, :sugar, :saucepan),
    stir(:saucepan, :sign(:smooth)),
    limited(rest(:saucepan, :sign(:cool)), 20),
  ]

  method_of(steps, :saucepan)
}

// The lid keeps a speck of water in the pan, long after the rest has boiled away.
pub fn dry_pan() -> Method {
  boiling = heat(:saucepan, :high, :minutes(20), covered: true)
  method_of([add(1, :cup, :water, :saucepan), boiling], :saucepan)
}
