# Notes

## Rules that must always hold
1. No cook uses more of an ingredient than I listed.
2. A cook does the steps of their way, in my order, and nothing else. Their *way* is my steps, with a
   step's fallback in its place if they lack anything that the step needs. They make exactly the dish that
   they would if I handed in their way as a plain revision, with the same list.
3. A cook never uses equipment that their kitchen doesn't have.
4. My revision faces the same cooks with the same quirks, so the same steps make the same dishes.
   No release retunes the existing cooks, physics or targets, though one may explain new results better.
5. Every revision that's accepted is cooked overnight, once, and gets all twelve results, so long as the
   server has room to save them. Each failure names the step on that cook's way where it first went astray.
6. A revision, its results and its diaries never change, even in a new release.
7. No other editor can see or change my recipes.
8. When a trial repairs a failure of my recipe, the step that's named has a change that repairs it.
9. A diary says that a cook ran out only if they had too little left for the step. What they added and
   `short_by` then come to what the step asks for, to within 0.01 g.
10. If a reading ends too low, no explanation says "wasn't enough" of it when it was high enough after the
    dish's last ingredient went in.

## Other rules
These are the ones that neither SPEC.md nor README.md gives.

**Handing in**
- An editor may keep 1,000 recipes and 1,000 revisions in all, and gets 409 past that. A title has 1 to 200
  bytes. A page of recipes has 50, unless `?limit=` asks for another number from 1 to 200.
- A revision has at most 30 steps, counting those in fallbacks, and 30 lines of ingredients. An
  ingredient that's listed twice is added up. An amount is up to 2,000 of its unit, to two decimal
  places, and minutes, whether set or a limit, are up to 240 and have one place.
- It's a 400 to have an `otherwise` that's empty, inside another, or on a step that needs no thermometer,
  lid or skillet, or an `at_most` on a step that doesn't end at a sign or a temperature. Neither may be null.
- A revision that no kitchen could follow gets 422 at once: one whose steps add more than is listed,
  lists what the dish doesn't allow, uses an empty vessel, pours a vessel into itself, puts a bowl or
  the tin on the hob, stirs under a lid, or has preheating wait for a mixture's sign or a temperature.
- Each of the twelve ways is proofread by itself, to its end, even if its cook would stop sooner. The 422
  gives the first slip in written order, where a step comes before its fallback and `serve` is last. If
  only some ways have that slip, the message names the first such cook, as `GET /cooks` spells and lists them.
- An error's `field`, such as `steps[5].otherwise[0]`, is a JSON path, so it counts from 0.
- A revision is cooked moments after the first night that follows its handing in, or as soon as the server is
  back if it was down then. Several revisions may share a night. One that has no results four days after it
  went to the cooks is sent to them again, for as long as that takes.
- Deleting a recipe or an account deletes its revisions and results, even those not cooked yet.

**Cooking**
- Grams are exact with scales, and without them twice as far out as the cook's cups are. Butter and
  whole eggs are always exact.
- A cook who lacks several tools for a step is told of the first of thermometer, lid and skillet. One who lacks
  a tool for a step inside a fallback stops there.
- A cook who is stirring or whisking sees a sign at once. Otherwise they see it when they next look.
- A time limit isn't a look. So a step whose sign has come but hasn't been seen by then is `timed_out`,
  and one whose sign is seen at that very moment isn't. A limit that falls just as the night ends still ends
  its step. If the night ends first, the cook is out of time, and the step isn't `timed_out`.
- A step that ends at `celsius` waits for the food to get that hot on the hob or in the oven, and
  otherwise for it to get that cool. So stirring cold food until 60°C takes no time.
- Only the step's own vessel is heated, and the others stand on the counter. No vessel overflows.

**Results**
- A dish is judged by readings that are rounded to one decimal place, and a target includes its ends.
- A result has no `served` if the cook stopped early, and its failures are in the written order of their steps.
- A revision's `gained` and `lost` are empty until the one before it has been cooked too.
- In an explanation, "the dish" is all that will be served, as if its parts were already together, so its
  numbers may not be any one vessel's. Streaks are those of the vessel that the other parts go into.
  A dish that has boiled away altogether is as hot as the hottest of its vessels.
  What a step measured out is given in grams, and less than 0.005 g counts as none.
- For a cook who ran out of night, a `kitchen` explanation compares the dish's other parts by temperature alone.
- In a trial, a failure is the same one if it misses the same target on the same side. So a change that
  takes a cake from dense to too airy is no repair.
- The limits on the list of ingredients never rule out a trial. Only those on a step do.
- If the named step has several of the best repairs, the explanation gives the smallest amount or time.
