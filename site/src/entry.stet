// What's saved of each of the player's own orders, and the rules of their part of the book.
import json { Json }
import ./creation { Creation, Plan }
import ./job { Stars }
import ./lenient
import ./saved_carving { SavedCarving, read_saved_carving }

pub const book_room = 30

// These are saved as one, so that a carving is never paired with another tab's design.
pub data Entry { plan: Plan, carving: SavedCarving = SavedCarving {}, stars: Stars = 0 }
pub Entry is Json { is_saved = true }

// A bad carving or bad stars cost only themselves.
pub fn read_entry(text: Str) -> Entry? {
  save = try lenient.parse(text)
  plan = save.at("plan").decode<Plan>() catch _ { return none }
  var entry = Entry {
    plan,
    carving: read_saved_carving(save.at("carving").json()) else SavedCarving {},
  }

  stars = save.at("stars").decode<Stars>() catch _ { return entry }
  entry.record(stars)
  entry
}

pub fn Entry.record(edit self, earned: Stars) {
  claim @stars == if @plan.is_draft() { old @stars } else { max(old @stars, earned) }
  claim @plan == old @plan and @carving == old @carving

  if not @plan.is_draft() { @stars = max(@stars, earned) }
}

// Whether a tab that has this plan open may still save its work here.
pub fn Entry.accepts(self, plan: Plan) -> Bool { @plan.is_draft() or @plan == plan }

pub fn Entry.update(edit self, plan: Plan, carving: SavedCarving) {
  require @accepts(plan)
  claim @plan == plan and @carving == carving

  // A finished order keeps its design and its stars, and one that's being finished gets all three.
  claim if not old @plan.is_draft() { @plan == old @plan and @stars == old @stars }
  claim if old @plan.is_draft() {
    @stars == if plan.is_draft() { 0 } else { 3 }
  }

  if @plan.is_draft() {
    @stars = if plan.is_draft() { 0 } else { 3 }
  }

  @plan = plan
  @carving = carving
}

pub data Listing { key id: Text, creation: Creation, stars: Stars }

fn Listing.stands_for(self, plan: Plan) -> Bool {
  own = @creation.plan
  not own.is_draft() and own.title == plan.title and own.design.is_same(plan.design)
}

// The order in the book that a link opens, if there is one.
pub fn twin_of(plan: Plan, book: [Listing]) -> Text? {
  claim (result is none) == every listing in book { not listing.stands_for(plan) }
  claim if result is some(id) {
    any listing in book { listing.id == id and listing.stands_for(plan) }
  }

  exact = book.find_where(it => it.stands_for(plan) and it.creation.plan.hints == plan.hints)
  at = exact else try book.find_where(it => it.stands_for(plan))
  book[at].id
}
