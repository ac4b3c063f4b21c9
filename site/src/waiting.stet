// A save that the browser has refused, and what's left of it once another tab has saved first.
import json
import ./entry { Entry, read_entry }
import ./saved_carving { SavedCarving, read_saved_carving }

// A key holds a `SavedCarving` for one of the caterer's orders, or an `Entry` for the player's.
pub type Kind = carving | entry

// `text` is none for a deletion, and `replaces` is what its key held when the change was made.
pub data Write { kind: Kind, text: Text?, replaces: Text? }

// What the key should hold, given what it holds now. A deletion stands, whichever tab made it, and
// so does a later save that can't be merged.
pub fn Write.applied_to(self, stored: Text?) -> Text? {
  waiting = try @text
  if stored == @replaces { return waiting }
  (earlier, later) = (@replaces else "", try stored)
  merged = match @kind {
    :carving => merge_carving_texts(earlier, waiting, later)
    :entry => merge_entry_texts(earlier, waiting, later)
  }

  merged else later
}

// An order that has no saved carving is uncut.
fn merge_carving_texts(base: Str, ours: Str, theirs: Str) -> Text? {
  start = read_saved_carving(base) else SavedCarving {}
  json.encode(merge_carvings(start, try read_saved_carving(ours), try read_saved_carving(theirs)))
}

fn merge_entry_texts(base: Str, ours: Str, theirs: Str) -> Text? {
  json.encode(merge_entries(try read_entry(base), try read_entry(ours), try read_entry(theirs)))
}

// Only a drop leaves the same slices with a pass, since any change to them wipes out the passes.
fn is_only_dropped(before: SavedCarving, after: SavedCarving) -> Bool {
  after.slices == before.slices and not after.passes.is_empty()
}

// Both tabs started from `base`. The other tab's save came later, and stands unless it's a mere
// drop that would cost this one its slices.
fn merge_carvings(base: SavedCarving, ours: SavedCarving, theirs: SavedCarving) -> SavedCarving {
  claim result == ours or result == theirs
  claim if theirs.slices != base.slices { result == theirs }
  claim if theirs.slices == base.slices and theirs.passes.size > 0 { result.slices == ours.slices }

  if is_only_dropped(base, theirs) and ours.slices != base.slices { ours } else { theirs }
}

// The same goes for a title and a design, and another tab's new stars are no change at all.
fn merge_entries(base: Entry, ours: Entry, theirs: Entry) -> Entry {
  // A carving is never paired with another tab's design.
  claim (result.plan == ours.plan and result.carving == ours.carving)
    or (result.plan == theirs.plan and result.carving == theirs.carving)

  // The other tab loses no slice, title or design that it saved, and its drop costs this one none.
  spec has_worked = theirs.plan != base.plan or theirs.carving.slices != base.carving.slices
  claim if has_worked {
    result.plan == theirs.plan and result.carving == theirs.carving
  }

  claim if not has_worked and theirs.carving.passes.size > 0 {
    result.plan == ours.plan and result.carving.slices == ours.carving.slices
  }

  // A finished order keeps the stars that either tab has earned with it.
  claim if not result.plan.is_draft() { result.stars >= theirs.stars }
  claim if not result.plan.is_draft() and result.plan == ours.plan { result.stars >= ours.stars }
  claim result.stars == ours.stars or result.stars == theirs.stars

  has_own_work = ours.plan != base.plan or ours.carving.slices != base.carving.slices
  is_ours_kept = theirs.plan == base.plan
    and (theirs.carving == base.carving
      or (has_own_work and is_only_dropped(base.carving, theirs.carving)))
  var merged = if is_ours_kept { ours } else { theirs }
  merged.record(theirs.stars)
  if merged.plan == ours.plan { merged.record(ours.stars) }
  merged
}
