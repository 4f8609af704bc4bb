# Notes

## Open questions for the owner
- **Should a repair that only makes up for a mistake still move the blame?** We follow the rule as it
  was given, so it does. A cake with twice the baking powder is blamed on its butter, since that step
  repairs it as well and comes first. Rice that's boiled dry until `golden` has three failures blamed
  on the amount of rice, two of which call for more and one for less.
- **Should a step that was far too short be named, when no trial repairs it?** Caramel that's heated only
  until `melted` is "too pale" at its last step, the cooling, since no step browned it at all. And a sauce
  with a tenth of its butter is "too lean" at its milk, which brought the most fat. We could try other
  signs and larger factors, or name the last step on the heat, but you set the trials.
- **May a pan that has boiled dry cool down?** If it held only water, it stays at the heat that it had:
  108°C after two hours' rest, so a cook who waits for `cool` runs out of night. Mending that would
  retune the physics and change those old diaries, which rule 4 forbids.
- **Should sign-up be limited, or results kept on disk?** Anyone may sign up, and an editor's 1,000
  revisions can hold about 35 MB of memory for good. With a limit of 128 MB, two such editors made
  sign-up fail with 503. The store's tables on disk would lift that, but they're experimental.
- **Should a `kitchen` failure show more of the mixture?** It gives the temperature, the quality that was
  missed and what the step was for. If the cook only boiled away more water, their step and the test
  kitchen's read the same, and the difference is only in the diary. That was 1 method in 6,000.

## Rules that must always hold
1. No cook uses more of an ingredient than I listed.
2. A cook does my steps, in my order, and nothing else.
3. A cook never uses equipment that their kitchen doesn't have.
4. My revision faces the same cooks with the same quirks, so the same steps make the same dishes.
   No release retunes the existing cooks, physics or targets, though one may explain new results better.
5. I get all twelve results, and each failure names the step where it first went astray.
6. What I hand in is cooked overnight, once, and neither it nor its results change afterward, even
   in a new release.
7. No other editor can see or change my recipes.
8. When a trial repairs a failure of my recipe, the step that's named has a change that repairs it.

## Other rules
- Anyone may sign up as an editor and pick any dish, and all recipes share one dozen cooks.
- Each cook is sent exactly what the list says, so one who measures too much at one step runs short at
  a later one.
- A cook stops at a step that needs equipment that they lack, but one without scales guesses at grams.
- A revision has at most 30 steps and 30 lines of ingredients. An ingredient that's listed twice is
  added up. An amount is up to 2,000 of its unit, to two decimal places, and minutes have one place.
- A revision that no kitchen could follow gets 422 at once: one whose steps add more than is listed,
  lists what the dish doesn't allow, uses an empty vessel, pours a vessel into itself, puts a bowl or
  the tin on the hob, stirs under a lid, or has preheating wait for a mixture's sign or a temperature.
- Results and diaries count steps from 1. An error's `field`, such as `steps[0]`, is a JSON path.
- A cook has four hours of simulated time, and one who hasn't finished by then serves nothing. The
  results themselves appear moments after the night begins.
- A revision is cooked at the first night after it's handed in, or as soon as the server is back if it
  was down then. Several revisions may share a night.
- A revision that has no results four days after it went to the cooks is sent to them again, for as long
  as that takes. It only ever gets one report.
- Grams are exact with scales, and without them twice as far out as the cook's cups are. Butter and
  whole eggs are always exact.
- A cook who is stirring or whisking sees a sign at once. Otherwise they see it when they next look.
- A step that ends at `celsius` waits for the food to get that hot on the hob or in the oven, and
  otherwise for it to get that cool. So stirring cold food until 60°C takes no time.
- Only the step's own vessel is heated, and the others stand on the counter. No vessel overflows.
- A dish is judged by readings that are rounded to one decimal place, and a target includes its ends.
- A result has no `served` if the cook stopped early.
- In an explanation, "the dish" is all that will be served, as if its parts were already together, so its
  numbers may not be any one vessel's. Streaks are those of the vessel that the other parts go into.
  What a step measured out is given in grams, and less than 0.005 g counts as none.
- A revision's `gained` and `lost` are empty until the one before it has been cooked too.
- In a trial, a failure is the same one if it misses the same target on the same side. So a change that
  takes a cake from dense to too airy is no repair.
- The limits on the list of ingredients never rule out a trial. Only those on a step do.
- If the named step has several of the best repairs, the explanation gives the smallest amount or time.
- An editor may keep 1,000 recipes and 1,000 revisions in all, and gets 409 past that. A title has at
  most 200 bytes.
- Deleting a recipe or an account deletes its revisions and results, even those not cooked yet.
