import ./creation { Plan }
import ./samples { zoe_plan }
import ./slice { Slice }

const uncut = SavedCarving {}
const dropped = SavedCarving { passes: [:fierce] }
const carved = SavedCarving { slices: [Slice(127, -50, 17, 90)] }
const trimmed = SavedCarving { slices: [Slice(-90, 90, -90, -90)] }

fn after<T: json.Json>(kind: Kind, base: T?, ours: T?, theirs: T?) -> Text? {
  write = Write {
    kind,
    text: ours.map(it => json.encode(it)),
    replaces: base.map(it => json.encode(it)),
  }

  write.applied_to(theirs.map(it => json.encode(it)))
}

test "a waiting carving gives way to another tab's later change, but not to its drop" {
  base = each(none, some(uncut))
  expect after(:carving, base, carved, base) == json.encode(carved)
  expect after(:carving, base, carved, dropped) == json.encode(carved)
  expect after(:carving, base, carved, trimmed) == json.encode(trimmed)
  expect after<SavedCarving>(:carving, trimmed, carved, uncut) == json.encode(uncut)
}

test "a waiting pass gives way to any later save" {
  theirs = each(carved, SavedCarving { passes: [:salty] })
  expect after<SavedCarving>(:carving, uncut, dropped, theirs) == json.encode(theirs)
}

test "a waiting carving takes in another tab's stars, and a deletion stands" {
  base = Entry { plan: zoe_plan, stars: 1 }
  (ours, theirs) = (Entry { ..base, carving: carved }, Entry { ..base, stars: 3 })
  expect after<Entry>(:entry, base, ours, theirs) == json.encode(Entry { ..ours, stars: 3 })
  expect after<Entry>(:entry, base, none, theirs) is none
    and after<Entry>(:entry, base, ours, none) is none
}

test "waiting stars outlast another tab's carving, and don't cost it a pass" {
  base = Entry { plan: zoe_plan, stars: 1 }
  theirs = Entry { ..base, carving: each(carved, dropped) }
  expect after<Entry>(:entry, base, Entry { ..base, stars: 2 }, theirs)
    == json.encode(Entry { ..theirs, stars: 2 })
}

test "a waiting title doesn't undo another tab's Finish" {
  draft = Entry { plan: Plan { ..zoe_plan, hints: none }, carving: carved }
  renamed = Entry { ..draft, plan: Plan { ..draft.plan, title: "Other" } }
  finished = Entry {
    plan: zoe_plan,
    carving: SavedCarving { ..carved, passes: [:fierce] },
    stars: 3,
  }

  expect after<Entry>(:entry, draft, renamed, finished) == json.encode(finished)
}

test "a later save that can't be read as the waiting kind is left as it is" {
  (carving, entry) = (json.encode(carved), json.encode(Entry { plan: zoe_plan }))
  for (kind, text, other) in [(Kind.carving, carving, entry), (Kind.entry, entry, carving)] {
    write = Write { kind, text, replaces: text }
    for later in [other, `{"slices":[`] { expect write.applied_to(later) == later }
  }
}
