# Reviews

## 2027-01-08, of 0ee8330

One small bug, in an explanation. No lost data, panic, leak between editors or wrong result was seen.

### What was tried
All of it went through the built server.
- The ticket's five cases, the README's custard, and the edges of amounts, times, fallbacks, titles, paths
  and paging, with misspelled, null and repeated fields.
- 5,524 random revisions, against a separate model of proofreading, ways, measuring, `short_by` and scores.
  All agreed. The 3,000 that were cooked gave 64,120 explanations, which were searched for contradictions.
- 300 revisions cooked by each of three earlier releases (92070ef, ca1dc35 and 3753e29). Their results and
  diaries read back byte for byte, and 40 more that were handed in just before each upgrade were cooked.
- A stranger, eight callers at once, a repeated idempotency key, both quotas, leaving with revisions still
  to be cooked and rejoining under the same name, and a second server on the same data, which didn't start.
- Seven kills while 998 heavy revisions were being cooked. Each got the same results, in five minutes in
  all. With that backlog, another editor waited about a second. A search for the slowest revision found
  one of 1.7 s.
- A data file cut short. Cut in the middle, it lost reports, which were cooked again, and the log said that
  it was cut. Cut near its start, the server refused to start.

### Bug: a `kitchen` explanation leaves out the dish if the step was busy with something else
**Input.** A `white_sauce`, served from the saucepan, whose list is just what the steps add. In the
saucepan: (1) add 40 g of butter, (2) heat on low, stirring, until `melted`, (3) add 5 tbsp of flour,
(4) stir until `smooth`, add (5) 2 cups of milk and (6) 0.5 tsp of salt, and heat on medium, stirring,
(7) until `cooked_through` and (8) until `thick`. Then either:
- A. (9) Add 2 tbsp of cream to the bowl, (10) whisk the bowl for 12 minutes, (11) pour it into the
  saucepan, and (12) stir that until `smooth`.
- B. (9) Preheat to 180 for 15 minutes.

**The right answer.** Ines's sauce is too cold, since it stood in her wide pan meanwhile. The README says
that a `kitchen` explanation gives the temperature and the quality that was missed. So it should give the
sauce's temperature, which her step and the test kitchen's left different. In B her diary has it fall from
98.6°C to 55.3°C.

**What it did.** It names the right step, but gives another vessel's temperature or none, and so says the
same thing twice. The README allows for that only where a cook boiled away more water.
- A, "too cold (temperature 56.6°C, wanted 60 to 105°C)": "The cook spent 12 min, leaving the bowl at 20°C
  with airiness 19. From the same start, the test kitchen spent 12 min, leaving the bowl at 20°C with
  airiness 19, and avoided this."
- B, "too cold (temperature 55.3°C, wanted 60 to 105°C)": "The cook spent 15 min, with the oven reaching
  180°C. From the same start, the test kitchen spent 15 min, with the oven reaching 180°C, and avoided this."

### For the owner to decide
These aren't counted as bugs, but each was seen and could hurt an editor.
1. **A stranger can fill the server.** Anyone may sign up, and quotas are for each account. With
   `STET_MEMORY=128M`, one caller's three accounts handed in 2,735 large revisions in about a minute. Then
   another editor's revision got 507, and sign-up got 503.
2. **An overcooked custard reads as undercooked.** Heat 4 eggs, 6 tbsp of sugar and 2 cups of milk on
   medium, stirring, (4) until `boiling` and (5) for 5 minutes. It thickens and then breaks. Beside
   "curdled", Agnes gets "too thin" at step 4: "This step took the dish's thickness from 5.9 to 25.6, and in
   the end that wasn't enough." With one step of 30 minutes, "wasn't enough" is followed by the advice to
   cut it to 7.5.
3. **The step that's named can be an innocent one,** though the spec asks where a failure first went astray.
   As the README says, caramel that's heated only until `melted` is blamed on its cooling, and a sauce with
   4 g of butter on its milk. And a cook is blamed at the last chance to save the dish, so Kavya's "too
   dark" caramel names her scant cream, and not the step before, where she browned the sugar to 56.2 for 50.
4. **A pan that boils dry never cools.** Heat 1 tbsp of water on high until `boiling`, and rest it until
   `cool`. Gustav waits 237 minutes at 102.8°C and serves nothing. Neither his explanation nor `did` says
   that the pan was dry.
5. **A cook who lacks two tools is told of one.** For a covered step that ends at 98°C, Chidi "stopped for
   want of a thermometer". Mending that costs a night, and he then stops for want of a lid.
6. **Old diaries don't say who ran out,** and nothing in them shows that they wouldn't. This is the open
   question in NOTES.md.
