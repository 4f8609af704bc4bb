# Notes

## Open questions for the owner
- **May a heaped cup go over the amount listed?** We say no. Each cook is sent exactly what the list
  says, so one who measures too much at one step runs short at a later one.
- **What does a cook do without a piece of equipment?** We have them stop at that step, since finding
  a substitute is more than the recipe says. A cook without scales still guesses at grams, which we
  count as a habit of measuring.
- **When is "overnight"?** We chose one time a day for everyone, which the operator can set.
- **Does every editor get the same dozen cooks, and who gives out dishes?** All recipes share one
  dozen, and an editor picks any dish from the test kitchen's list. Anyone may sign up as an editor.

## Rules that must always hold
1. No cook uses more of an ingredient than I listed.
2. A cook does my steps, in my order, and nothing else.
3. A cook never uses equipment that their kitchen doesn't have.
4. My revision faces the same cooks with the same quirks, so the same steps get the same results.
5. I get all twelve results, and each failure names the step where it first went astray.
6. What I hand in is cooked overnight, once, and neither it nor its results change afterward.
7. No other editor can see or change my recipes.
