# Notes

## Open questions for the owner
- **May a heaped cup go over the amount listed?** We say no. Each cook is sent exactly what the list
  says, so one who measures too much at one step runs short at a later one.
- **What does a cook do without a piece of equipment?** We have them stop at that step, since finding
  a substitute is more than the recipe says. A cook without scales still guesses at grams, which we
  count as a habit of measuring.
- **When is "overnight"?** We chose one time a day for everyone, which the operator can set.
- **Does every editor get the same dozen cooks, and who gives out dishes?** All recipes share one
  dozen, and an editor picks any dish from the test kitchen's list. Anyone may sign up as an editor.
- **May a release retune the cooks, the physics or the targets?** We assume not. They're part of the
  program, so a change would break rule 4 for recipes already under way. Diaries are worked out again
  when they're read, so they could then disagree with the saved results too.

## Rules that must always hold
1. No cook uses more of an ingredient than I listed.
2. A cook does my steps, in my order, and nothing else.
3. A cook never uses equipment that their kitchen doesn't have.
4. My revision faces the same cooks with the same quirks, so the same steps get the same results.
5. I get all twelve results, and each failure names the step where it first went astray.
6. What I hand in is cooked overnight, once, and neither it nor its results change afterward.
7. No other editor can see or change my recipes.

## Other rules
- A revision has at most 30 steps and 30 lines of ingredients. An ingredient that's listed twice is
  added up. An amount is up to 2,000 of its unit, to two decimal places, and minutes have one place.
- A revision that no kitchen could follow gets 422 at once: one whose steps add more than is listed,
  lists what the dish doesn't allow, uses an empty vessel, pours a vessel into itself, puts a bowl or
  the tin on the hob, stirs under a lid, or has preheating wait for a mixture's sign.
- Results and diaries count steps from 1. An error's `field`, such as `steps[0]`, is a JSON path.
- A cook has four hours of simulated time, and one who hasn't finished by then serves nothing. The
  results themselves appear moments after the night begins.
- A revision is cooked at the first night after it's handed in, or as soon as the server is back if it
  was down then. Several revisions may share a night.
- Grams are exact with scales, and without them twice as far out as the cook's cups are. Butter and
  whole eggs are always exact.
- A cook who is stirring or whisking sees a sign at once. Otherwise they see it when they next look.
- Only the step's own vessel is heated, and the others stand on the counter. No vessel overflows.
- A dish is judged by readings that are rounded to one decimal place, and a target includes its ends.
- An editor may keep 1,000 recipes and 1,000 revisions in all, and gets 409 past that. A title has at
  most 200 bytes.
- Deleting a recipe or an account deletes its revisions and results, even those not cooked yet.
