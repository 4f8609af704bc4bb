import json
import server/saved_state
import ./cookbook
import ./judging/report { Report }
import ./state { Recipe }

const caramel = manuscript.plain(cookbook.caramel_sweetened_twice())

// Ann's diaries of a revision, if this is the report that's saved for it.
fn diaries_with(filed: Report, manuscript: Manuscript = caramel) -> Diaries {
  var state = State {}
  revision = Revision { manuscript, night: Moment.epoch() }
  state.recipes.put(("ann", "0"), Private("ann", Recipe { title: "Caramel", dish: :caramel }))
  state.revisions.put(("ann", "0", 1), Private("ann", revision))
  state.reports.put(("ann", "0", 1), Private("ann", filed))

  ann = access.writer_for(saved_state.fake_tx("ann", Moment.epoch()))
  cooked_revision(state, ann, "0", 1).diaries()
}

test "a revision that an earlier release cooked keeps its diaries, though a cook ran out" {
  today = report.try_out(:caramel, caramel)
  expect diaries_with(today).diaries["bruno"][3].short_by == some(12.6)

  earlier = diaries_with(Report { ..today, edition: :first })
  expect earlier.diaries["bruno"][3].did == "added 0 g of sugar to the saucepan"
  expect not ["short_by", "all that was left"].any(words => json.encode(earlier).contains(words))
}

test "a revision that an earlier release cooked keeps its diaries, though a pan boiled dry" {
  dry = manuscript.plain(cookbook.dry_pan())
  today = report.try_out(:rice, dry)
  expect diaries_with(today, dry).diaries["bruno"][1].mixtures.is_empty()

  earlier = diaries_with(Report { ..today, edition: :second }, dry)
  pan = earlier.diaries["bruno"][1].mixtures["saucepan"]
  expect pan["weight"] == 0 and pan["water"] == 100
}
