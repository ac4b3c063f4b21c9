import ./design { Design }
import ./samples { heavy_plan, zoe_plan }
import ./slice { Slice }

const carving = SavedCarving { slices: [Slice(127, -50, 17, 90)], passes: [:fierce] }
const served = Entry { plan: zoe_plan, carving, stars: 2 }
const unfinished = Plan { ..zoe_plan, hints: none }

expect read_entry(json.encode(served)) == served
expect read_entry(json.encode(Entry { ..served, plan: unfinished }))?.stars == 0

test "a bad carving and bad stars cost only themselves, and a bad plan costs the entry" {
  bad = each("null", "4", "-1", `"3"`, `{"slices":7}`, "[".repeat(200) + "]".repeat(200))
  text = json.encode(served)
  expect read_entry(text.replace(`"stars":2`, `"stars":` + bad)) == Entry { ..served, stars: 0 }
  expect read_entry(text.replace(json.encode(carving), bad))
    == Entry { ..served, carving: SavedCarving {} }
  expect read_entry(text.replace(json.encode(zoe_plan), bad)) is none
  expect read_entry(bad) is none
}

test "a draft takes any tab's work, and a finished order only its own" {
  var entry = Entry { plan: Plan { ..heavy_plan, hints: none } }
  entry.update(unfinished, carving)
  entry.record(3)
  expect entry == Entry { plan: unfinished, carving, stars: 0 }
  entry.update(zoe_plan, carving)
  expect entry.stars == 3 and not entry.accepts(unfinished) and not entry.accepts(heavy_plan)
  entry.update(zoe_plan, SavedCarving {})
  entry.record(1)
  expect entry == Entry { plan: zoe_plan, stars: 3 }
}

test "a link's twin is finished, has its title and design, and if possible its hints" {
  rehinted = Plan { ..zoe_plan, hints: [Slice(128, -50, 18, 90)] }
  plans: List<Plan> = [
    unfinished,
    Plan { ..zoe_plan, title: "Other" },
    Plan { ..zoe_plan, design: Design { ..zoe_plan.design, cuts: 2 } },
    rehinted,
    rehinted,
    zoe_plan,
  ]

  book =
    List.filled_by(6, i => Listing { id: "{i}", creation: Creation("{i}", plans[i]), stars: 0 })
  expect twin_of(zoe_plan, book[..3]) is none
  expect twin_of(zoe_plan, book[..5]) == "3" and twin_of(zoe_plan, book) == "5"
}
