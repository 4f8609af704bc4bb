# Notes

## Rules that must always hold
1. No cook uses more of an ingredient than I listed.
2. A cook does the steps of their way, in my order, and nothing else. Their *way* is my steps, with a
   step's fallback in its place if they lack anything that the step needs. They make exactly the dish that
   they would if I handed in their way as a plain revision, with the same list.
3. A cook never uses equipment that their kitchen doesn't have.
4. My revision faces the same cooks with the same quirks, so the same steps make the same dishes.
   No release retunes the existing cooks, physics or targets, though one may explain new results better.
5. Every revision that's accepted is cooked overnight, once, and gets all twelve results, so long as the
   server has room to save them. Each failure names the step on that cook's way where it first went astray.
6. A revision, its results and its diaries never change, even in a new release.
7. No other editor can see or change my recipes.
8. When a trial repairs a failure of my recipe, the step that's named has a change that repairs it.
9. A diary says that a cook ran out only if they had too little left for the step. What they added and
   `short_by` then come to what the step asks for, to within 0.01 g.
10. If a reading ends too low, no explanation says "wasn't enough" of it when it was high enough after the
    dish's last ingredient went in.

## Other rules
- Anyone may sign up as an editor and pick any dish, and all recipes share one dozen cooks.
- Each cook is sent exactly what the list says, so one who measures too much at one step runs short at
  a later one.
- A cook *runs out* at an `add` if they have at least 0.005 g less left than its written amount. That's no
  failure, and only the diary says so: `short_by` is the difference, rounded half up to two places.
- A vessel that holds less than 0.005 g reads as empty: every reading but its temperature is 0, and a diary
  leaves it out of `mixtures`. What's in it still cooks, and a cook who waits for a sign still goes by it.
- A diary says who ran out, or reads such a vessel as empty, only if the release that cooked the revision did.
  When it was handed in doesn't matter.
- A cook stops at a step that needs equipment that they lack, if it has no fallback or is in one. But one
  without scales guesses at grams.
- A revision has at most 30 steps, counting those in fallbacks, and 30 lines of ingredients. An
  ingredient that's listed twice is added up. An amount is up to 2,000 of its unit, to two decimal
  places, and minutes, whether set or a limit, are up to 240 and have one place.
- It's a 400 to have an `otherwise` that's empty, inside another, or on a step that needs no thermometer,
  lid or skillet, or an `at_most` on a step that doesn't end at a sign or a temperature. Neither may be null.
- A revision that no kitchen could follow gets 422 at once: one whose steps add more than is listed,
  lists what the dish doesn't allow, uses an empty vessel, pours a vessel into itself, puts a bowl or
  the tin on the hob, stirs under a lid, or has preheating wait for a mixture's sign or a temperature.
- Each of the twelve ways is proofread by itself, to its end, even if its cook would stop sooner. The 422
  gives the first slip in written order, where a step comes before its fallback and `serve` is last. If
  only some ways have that slip, the message names the first such cook, as `GET /cooks` spells and lists them.
- Results and diaries count steps from 1, as they're written, and a fallback's own steps from 1 too. A
  cook's failures are in that order. An error's `field`, such as `steps[5].otherwise[0]`, is a JSON path.
- A cook has four hours of simulated time, and one who hasn't finished by then serves nothing. The
  results themselves usually appear moments after the night begins, but cooking has no limit in real time.
- A revision is cooked at the first night after it's handed in, or as soon as the server is back if it
  was down then. Several revisions may share a night.
- A revision that has no results four days after it went to the cooks is sent to them again, for as long
  as that takes. It only ever gets one report.
- Grams are exact with scales, and without them twice as far out as the cook's cups are. Butter and
  whole eggs are always exact.
- A cook who is stirring or whisking sees a sign at once. Otherwise they see it when they next look.
- A time limit isn't a look. So a step whose sign has come but hasn't been seen by then is `timed_out`,
  and one whose sign is seen at that very moment isn't.
- A limit that falls just as the night ends still ends its step. If the night ends first, the cook is out
  of time, and the step isn't `timed_out`.
- A step that ends at `celsius` waits for the food to get that hot on the hob or in the oven, and
  otherwise for it to get that cool. So stirring cold food until 60°C takes no time.
- Only the step's own vessel is heated, and the others stand on the counter. No vessel overflows.
- A dish is judged by readings that are rounded to one decimal place, and a target includes its ends.
- A result has no `served` if the cook stopped early.
- In an explanation, "the dish" is all that will be served, as if its parts were already together, so its
  numbers may not be any one vessel's. Streaks are those of the vessel that the other parts go into.
  A dish that has boiled away altogether is as hot as the hottest of its vessels.
  What a step measured out is given in grams, and less than 0.005 g counts as none.
- A reading that ends too low, but was high enough at any tick after the dish's last ingredient went in,
  *showed* at the step where it last fell below the target. If that step also began below it, a `recipe`
  explanation that says how the step moved the dish gives the highest reading during it.
- The dish's *last ingredient* is the last `add` at which the cook put at least 0.005 g into something that
  will be served, even if that's poured in later.
- Both halves of a `kitchen` explanation also give the temperature and the missed quality of each other vessel
  that holds part of the dish, if either reading differs between the two after that step. For a cook who ran
  out of night, that's just the temperature.
- A revision's `gained` and `lost` are empty until the one before it has been cooked too.
- In a trial, a failure is the same one if it misses the same target on the same side. So a change that
  takes a cake from dense to too airy is no repair.
- The limits on the list of ingredients never rule out a trial. Only those on a step do.
- If the named step has several of the best repairs, the explanation gives the smallest amount or time.
- If the change that's suggested leaves the test kitchen with failures, the explanation ends with "Still wrong
  after that:" and their names, as `problem` words them, in the order of the dish's targets.
- An editor may keep 1,000 recipes and 1,000 revisions in all, and gets 409 past that. A title has at
  most 200 bytes.
- Deleting a recipe or an account deletes its revisions and results, even those not cooked yet.
