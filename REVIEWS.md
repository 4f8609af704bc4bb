# Reviews

## 2027-01-08, of 0ee8330

One small bug, in an explanation. No lost data, panic, leak between editors or wrong result was seen.

### What was tried
All of it went through the built server.
- The ticket's five cases, the README's custard, and the edges of amounts, times, fallbacks, titles, paths
  and paging, with misspelled, null and repeated fields.
- 5,524 random revisions, against a separate model of proofreading, ways, measuring, `short_by` and scores.
  All agreed. The 3,000 that were cooked gave 64,120 explanations, which were searched for contradictions.
- 300 revisions cooked by each of three earlier releases (92070ef, ca1dc35 and 3753e29). Their results and
  diaries read back byte for byte, and 40 more that were handed in just before each upgrade were cooked.
- A stranger, eight callers at once, a repeated idempotency key, both quotas, leaving with revisions still
  to be cooked and rejoining under the same name, and a second server on the same data, which didn't start.
- Seven kills while 998 heavy revisions were being cooked. Each got the same results, in five minutes in
  all. With that backlog, another editor waited about a second. A search for the slowest revision found
  one of 1.7 s.
- A data file cut short. Cut in the middle, it lost reports, which were cooked again, and the log said that
  it was cut. Cut near its start, the server refused to start.

### Bug: a `kitchen` explanation leaves out the dish if the step was busy with something else
**Input.** A `white_sauce`, served from the saucepan, whose list is just what the steps add. In the
saucepan: (1) add 40 g of butter, (2) heat on low, stirring, until `melted`, (3) add 5 tbsp of flour,
(4) stir until `smooth`, add (5) 2 cups of milk and (6) 0.5 tsp of salt, and heat on medium, stirring,
(7) until `cooked_through` and (8) until `thick`. Then either:
- A. (9) Add 2 tbsp of cream to the bowl, (10) whisk the bowl for 12 minutes, (11) pour it into the
  saucepan, and (12) stir that until `smooth`.
- B. (9) Preheat to 180 for 15 minutes.

**The right answer.** Ines's sauce is too cold, since it stood in her wide pan meanwhile. The README says
that a `kitchen` explanation gives the temperature and the quality that was missed. So it should give the
sauce's temperature, which her step and the test kitchen's left different. In B her diary has it fall from
98.6°C to 55.3°C.

**What it did.** It names the right step, but gives another vessel's temperature or none, and so says the
same thing twice. The README allows for that only where a cook boiled away more water.
- A, "too cold (temperature 56.6°C, wanted 60 to 105°C)": "The cook spent 12 min, leaving the bowl at 20°C
  with airiness 19. From the same start, the test kitchen spent 12 min, leaving the bowl at 20°C with
  airiness 19, and avoided this."
- B, "too cold (temperature 55.3°C, wanted 60 to 105°C)": "The cook spent 15 min, with the oven reaching
  180°C. From the same start, the test kitchen spent 15 min, with the oven reaching 180°C, and avoided this."

### For the owner to decide
These aren't counted as bugs, but each was seen and could hurt an editor.
1. **A stranger can fill the server.** Anyone may sign up, and quotas are for each account. With
   `STET_MEMORY=128M`, one caller's three accounts handed in 2,735 large revisions in about a minute. Then
   another editor's revision got 507, and sign-up got 503.
2. **An overcooked custard reads as undercooked.** Heat 4 eggs, 6 tbsp of sugar and 2 cups of milk on
   medium, stirring, (4) until `boiling` and (5) for 5 minutes. It thickens and then breaks. Beside
   "curdled", Agnes gets "too thin" at step 4: "This step took the dish's thickness from 5.9 to 25.6, and in
   the end that wasn't enough." With one step of 30 minutes, "wasn't enough" is followed by the advice to
   cut it to 7.5.
3. **The step that's named can be an innocent one,** though the spec asks where a failure first went astray.
   As the README says, caramel that's heated only until `melted` is blamed on its cooling, and a sauce with
   4 g of butter on its milk. And a cook is blamed at the last chance to save the dish, so Kavya's "too
   dark" caramel names her scant cream, and not the step before, where she browned the sugar to 56.2 for 50.
4. **A pan that boils dry never cools.** Heat 1 tbsp of water on high until `boiling`, and rest it until
   `cool`. Gustav waits 237 minutes at 102.8°C and serves nothing. Neither his explanation nor `did` says
   that the pan was dry.
5. **A cook who lacks two tools is told of one.** For a covered step that ends at 98°C, Chidi "stopped for
   want of a thermometer". Mending that costs a night, and he then stops for want of a lid.
6. **Old diaries don't say who ran out,** and nothing in them shows that they wouldn't. This is the open
   question in NOTES.md.

## 2027-01-08, a second review, of 067ec5a

Two bugs: a contrived revision that's accepted and doesn't get cooked, and a dry pan that's judged "too wet".
No lost data, panic or leak between editors was seen. The code is the same as in the review above.

### What was tried
All of it went through the built server, and it looked where the review above didn't.
- The physics at its extremes: tiny amounts, pans boiled dry with and without a lid, and how long they take.
- 2,270 good recipes with one to three likely mistakes. Their 27,240 diaries agreed with the results, their
  times added up, no weight came from nowhere, and no reading was out of range. 997 of the suggested repairs
  were then handed in.
- 6,000 revisions due on one night with too little memory, a disk that fills (by a limit on file size), a data
  folder reached through a link, and one replaced while in use. Writes that couldn't be saved were refused.
  All 573 revisions that were accepted before the disk filled were cooked after a kill and a restart.
- Changing the schedule with a revision waiting, bad settings, look-alike names, asking for a role at sign-up,
  a kill just after logging out or leaving, one idempotency key used by two editors and on two recipes, and
  64 callers reading a full account's history and diaries.

### Bug 1: a revision is accepted, and every try to cook it is stopped
**Input.** A `butter_cake`, served from the tin, whose list is just what the steps add. A *lot* is three
steps: add 0.56 g of flour to the tin, bake at 104 for 15.6 minutes, and add 100 g of sugar to the tin.
- (1–4) A lot, but baked for 17.6 minutes, and pour the tin into the bowl.
- (5–8) A lot, and pour the tin into the small bowl.
- (9–12) A lot, and pour the tin into the saucepan.
- (13–15) A lot.
- (16) Add 1 g of sugar to the skillet; otherwise rest the bowl for 0.5 minutes.
- (17) Rest the bowl until 200°C, at most 1; otherwise rest it for 0.6 minutes.
- (18) Heat the saucepan on low, covered, for 0.1 minutes; otherwise rest the bowl for 0.7 minutes.
- (19–26) Eight times, add 1 g of sugar to the tin.
- (27) Bake at 140 for 174 minutes.

**The right answer.** Twelve results, moments after the night begins, by rules 5 and 6 in NOTES.md. With 1 g
of flour in each lot, the same revision is cooked with 2.1 s of CPU time.

**What it did.** It replied 201, and `results` stayed null. On an idle server, all seven tries in two and a
half minutes were stopped after 10 s, and the log said "it used more CPU time than `limits` in its
jobs.Options allows". The editor is told nothing, and by NOTES.md the tries go on "for as long as that takes".
Twenty copies kept all four cores busy for the four minutes that I watched, with 90 tries stopped and none
cooked. Another editor's revisions were still cooked within a second.

I built this input on purpose, and an editor wouldn't write it by chance, but anyone may sign up and send it.
It depends on the processor, which was an Intel Xeon, so compare the times for 0.56 g and 1 g. Close variants
took about 9 s, or were cooked at the third try.

### Bug 2: a pan that boils dry under a lid is "too wet"
**Input.** A `rice`, served from the saucepan: (1) add 1 cup of water, and (2) heat on high, covered, for 20
minutes. An editor gets the same by measuring the rice into the bowl and forgetting to pour it in.

**The right answer.** Bruno's pan has boiled dry, so it should be "too dry (water 0%, …)" at step 2, and be
left out of his diary's `mixtures` as empty. That's what he gets without the lid.

**What it did.** Beside "too little (weight 0 g, …)", he gets "too wet (water 100%, wanted 55 to 72%)". It's
blamed on adding the water: "This step took the dish's water from 0 g to 228 g, and no later one made up for
it." His diary has a mixture in the saucepan that weighs 0 g, is 100% water, and is at 409°C. Such an entry
also appears in a whole recipe, if the water boils away under a lid before the rice goes in.

### For the owner to decide
These aren't counted as bugs, but each was seen and could hurt an editor. They go on from the six above.

7. **The server accepts more in a day than it has room to cook that night.** With `STET_MEMORY=128M`, twelve
   editors each handed in 500 four-step cakes that miss most targets. All got 201, with 22 MB in use. The
   night stopped at 2,254 reports, with memory full, and every editor had revisions left with null `results`.
   Only the log said why. A restart hardly helped, and deleting other work made room for some more.
8. **Greasing the tin fails all twelve.** Take the cookbook's reliable cake without its stir in the tin, which
   works for nine cooks. With 5 g of butter put in the tin first, it works for none: "not mixed (streaks 100,
   …)". Likewise, dust the reliable cake with 1 tsp of sugar at the end, and only the five cooks who have no
   sugar left succeed. For them, the README's cure of listing a little more would be the wrong one.
9. **A suggested repair can lead away from the dish.** Heat 4 eggs, 6 tbsp of sugar and 2 cups of milk on low,
   stirring, for 15 minutes, and three cooks succeed. Agnes's "undercooked" is blamed on the eggs: "Changing this
   step from 4 whole to 1 whole repaired it". Doing so leaves no cook succeeding, while 18 minutes gives six. The
   README names these limits, but the explanation doesn't. Of the 997 repairs that I handed in, 71 left that
   cook with the same failure, and two lowered the score. In 7 of the 2,270 recipes, one cook was told both
   to raise and to lower the same step.
10. **The test kitchen "avoided this" even if it missed the target on the other side.** With 8 eggs and 20
    minutes in that custard, Hana's "too thin" has the cause `kitchen`, since the test kitchen reached a
    thickness of 46.7, where 27 to 45 is wanted. NOTES.md doesn't count that as a repair in a trial.
11. **Waiting for an oven that's never lit costs a night.** A `rest` until `oven_ready`, with no `preheat` or
    `bake` before it, passes proofreading, though no kitchen could finish it. The explanation gives only the
    pan's temperature, and doesn't mention the oven.
12. **Shortening the nights doesn't reach a revision that's already waiting.** Hand one in on the default
    schedule, and restart with `NIGHT_EVERY_SECONDS=5`. It still waits for 02:00, as its receipt said, while the
    next revision is cooked in seconds and has an empty `gained` and `lost` until then.
