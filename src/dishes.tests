import ./cookbook
import ./kitchen/cooking
import ./kitchen/cooks { Cook, dozen, test_kitchen }
import ./kitchen/method { Method }
import ./kitchen/proofreading

fn works(dish: Dish, method: Method, cook: Cook) -> Bool {
  attempt = cooking.follow(method, cook)
  attempt.ending is :served
    and misses(targets(dish), attempt.last_bench().contents(method.serve)).is_empty()
}

test "every dish has a method that works for all twelve cooks" {
  dish = each(Dish.all)
  method = cookbook.reliable(dish)
  expect proofreading.proofread(method) is none
  expect method.ingredients.all(portion => allowed(dish).has(portion.ingredient))
  expect dozen.all(cook => works(dish, method, cook))
}

test "a method that's timed in the test kitchen works for some cooks and not for others" {
  dish = each(Dish.all)
  method = cookbook.first_draft(dish)
  expect works(dish, method, test_kitchen)
  expect 1 <= dozen.count(cook => works(dish, method, cook)) <= 9
}

test "a target includes both of its ends" {
  target = between(:weight, 100, 200)
  expect misses([target], Mixture.of(:water, each(99.96, 100.0, 200.0, 200.04))).is_empty()
  expect misses([target], Mixture.of(:water, 99.9)) == [Miss { target, is_high: false }]
  expect misses([target], Mixture.of(:water, 200.1)) == [Miss { target, is_high: true }]
}

test "an empty plate is no dish" {
  expect not misses(targets(each(Dish.all)), Mixture {}).is_empty()
}
