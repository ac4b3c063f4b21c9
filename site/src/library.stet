// The player's own orders, as the browser keeps them. Each has a key, which is also its id.
import json
import uuid
import ./creation { Creation }
import ./entry { Entry, Listing, book_room, read_entry }
import ./store

pub const prefix = "own/"

// The orders that kept the rules at the last `refresh`, oldest first.
pub var book: List<Listing> = []

pub fn entry_at(id: Str) -> Entry? { read_entry(try store.newest(id)) }

pub fn find(id: Str) -> Listing? {
  if not id.starts_with(prefix) { return none }
  entry = try entry_at(id)

  // Checking a finished order takes several drops, so it's done just once.
  if @book.first_where(it => it.id == id and it.creation.plan == entry.plan) is some(known) {
    return Listing { ..known, stars: entry.stars }
  }

  creation = Creation(id, entry.plan) catch _ { return none }
  Listing { id, creation, stars: entry.stars }
}

pub fn refresh() { @book = store.keys(prefix).filter_map(id => find(id)) }

// It sorts after all the others, even if the clock has been set back.
pub fn new_id() -> Text {
  last = store.keys(prefix).filter_map(id => uuid.parse(id.bytes[prefix.size..])).last()
  "{prefix}{uuid.v7_after(last, Clock.now(), Random.bytes(16))}"
}

// Returns false if there's no room.
pub fn add(creation: Creation) -> Bool {
  refresh()
  if @book.size >= book_room { return false }
  save(creation.order.id, Entry { plan: creation.plan })
  true
}

pub fn delete(id: Str) {
  store.write(id, :entry, none)
  @book.retain(listing => listing.id != id)
}

// The book may be open, as it can be when a drop ends.
pub fn save(id: Str, entry: Entry) {
  store.write(id, :entry, json.encode(entry))
  if @book.find_where(it => it.id == id) is some(at) and find(id) is some(listing) {
    @book[at] = listing
  }
}
