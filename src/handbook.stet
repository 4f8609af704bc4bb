// The public routes, which tell an editor what they have to work with.
import json { Json }
import server/http { Anyone }
import server/verbs { Verbs }
import ./dishes { Dish, Target }
import ./kitchen/cooks { Cook }
import ./kitchen/ingredients { Ingredient, Portion, Unit }
import ./kitchen/manuscript { Instruction }
import ./kitchen/method { Cue, Flame, Sign, Vessel }

pub fn add_routes(edit router: http.Router<Text>) {
  router.read("GET /cooks", list_cooks)
  router.read("GET /dishes", list_dishes)
  router.read("GET /vocabulary", vocabulary)
}

data Cooks is Json { cooks: List<Cook>, test_kitchen: Cook }

fn list_cooks(_: Anyone) -> Cooks {
  Cooks { cooks: cooks.dozen, test_kitchen: cooks.test_kitchen }
}

data Assignment { name: Dish, brief: Text, ingredients: List<Ingredient>, targets: List<Target> }
data Dishes is Json { dishes: List<Assignment> }

fn list_dishes(_: Anyone) -> Dishes {
  assignments = Dish.all.map(dish => Assignment {
    name: dish,
    brief: dish.brief,
    ingredients: dishes.allowed(dish),
    targets: dishes.targets(dish),
  })

  Dishes { dishes: assignments }
}

data Word { means: Text, example: Instruction }

fn word(means: Str, example: Str) -> Word {
  Word {
    means,
    example: json.try_decode<Instruction>(example) else panic("each example is a step"),
  }
}

// What each action means, with an example of it.
const actions: List<(Text, Text)> = [
  (
    "Measures out some of a listed ingredient. It isn't stirred in.",
    `{"action":"add","ingredient":"milk","amount":1.5,"unit":"cup","to":"saucepan"}`,
  ),
  ("Empties one vessel into another.", `{"action":"pour","from":"bowl","to":"tin"}`),
  (
    "Mixes with a spoon, off the heat.",
    `{"action":"stir","vessel":"bowl","until":{"sign":"smooth"}}`,
  ),
  (
    "Mixes faster and beats in air, with a mixer if there is one.",
    `{"action":"whisk","vessel":"bowl","until":{"minutes":2.5}}`,
  ),
  (
    "Leaves a vessel on the counter. Ending any step at `celsius` needs a thermometer.",
    `{"action":"rest","vessel":"tin","until":{"celsius":40}}`,
  ),
  (
    "Puts a saucepan or a skillet on the hob, for this step only. Covering it needs a lid.",
    `{"action":"heat","vessel":"saucepan","flame":"low","stirring":true,"until":{"sign":"thick"}}`,
  ),
  (
    "Sets the oven's dial and waits. The oven stays on.",
    `{"action":"preheat","celsius":180,"until":{"sign":"oven_ready"}}`,
  ),
  (
    "Sets the dial and puts the tin in, for this step only, whether or not the oven is hot.",
    `{"action":"bake","celsius":180,"until":{"sign":"golden"}}`,
  ),
]

const otherwise_means =
  "A step that needs a thermometer, a lid or a skillet may have a fallback of "
    + "one or more steps. A cook who lacks anything that the step needs does those in its place, and "
    + "then goes on. They count toward a revision's 30, and can't have fallbacks of their own."

const otherwise_example =
  `{"action":"heat","vessel":"saucepan","flame":"low","stirring":true,"until":{"celsius":82},`
    + `"otherwise":[{"action":"heat","vessel":"saucepan","flame":"low","stirring":true,`
    + `"until":{"sign":"coats_spoon"}}]}`

const at_most_means = "A step that ends at a sign or a temperature may have a time limit, in "
  + "minutes. A cook who hasn't seen it by then goes on, which is no failure in itself."

const at_most_example = `{"action":"rest","vessel":"bowl","until":{"sign":"cool"},"at_most":20}`

data Vocabulary is Json {
  actions: List<Word>,
  otherwise: Word,
  at_most: Word,
  signs: Map<Text, Text>,
  vessels: List<Vessel>,
  flames: List<Flame>,
  units: List<Unit>,
  grams_per_cup: Map<Text, F64>,
}

fn vocabulary(_: Anyone) -> Vocabulary {
  Vocabulary {
    actions: actions.map(((means, example)) => word(means, example)),
    otherwise: word(otherwise_means, otherwise_example),
    at_most: word(at_most_means, at_most_example),
    signs: Map.of(Sign.all, sign => (copy sign.name, meaning(sign.cue))),
    vessels: Vessel.all,
    flames: Flame.all,
    units: Unit.all,
    grams_per_cup: Map.of(Ingredient.all, ingredient => (copy ingredient.name, cupful(ingredient))),
  }
}

fn cupful(ingredient: Ingredient) -> F64 {
  ingredients.grams(Portion { ingredient, amount: 1, unit: :cup }.weight())
}

fn meaning(cue: Cue) -> Text {
  match cue {
    :rises_to(mark) => "{mark.quality.name} is up to {mark.level}, give or take {mark.leeway}"
    :falls_to(mark) => "{mark.quality.name} is down to {mark.level}, give or take {mark.leeway}"
    :oven_light => "the oven's own thermostat says that it has reached the dial's temperature"
  }
}
