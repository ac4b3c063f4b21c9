// The browser's storage, with the writes that it has refused, which wait until there's room.
import ./scores
import ./waiting { Kind, Write }

var unsaved = Map<Text, Write>()

// Whether a reload would lose a carving, an order or any stars.
pub live has_failed = not @unsaved.is_empty() or scores.has_failed

// What the key would hold if nothing had been refused.
pub fn newest(key: Str) -> Text? {
  stored = Storage.get(:local, key)
  if @unsaved.get(key) is some(write) { write.applied_to(stored) } else { stored }
}

// These are sorted, and include those that haven't been saved yet.
pub fn keys(prefix: Str) -> List<Text> {
  waiting = @unsaved.keys().filter(key => Storage.get(:local, key) is none)
  (Storage.keys(:local) + waiting).filter(key => key.starts_with(prefix)).sorted()
}

// This also tries again everything else that's waiting, the score included.
pub fn write(own_key: Str, kind: Kind, take text: Text?) {
  @unsaved[own_key] = Write { kind, text, replaces: Storage.get(:local, own_key) }
  for key in @unsaved.keys() {
    wanted = newest(key)
    if wanted == Storage.get(:local, key) or Storage.set(:local, key, wanted) {
      _ = @unsaved.swap_remove(key)
    }
  }

  scores.retry()
}
