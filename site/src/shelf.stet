// The real watches, each under its id. A change to one never touches another.
import json { Json, RawJson }
import ./watch { Watch, keeps_record }

// A damaged watch can't be opened, so it's kept just as it was found.
pub type Entry = sound(Watch) | damaged(RawJson)

// A slot needs this line, but it's saved_text.stet that writes and reads the entries.
pub Entry is Json

pub fn add(edit watches: Map<Text, Entry>, id: Str, added: Watch) {
  claim watches.get(id) == Entry.sound(added)
  claim keeps_others(old watches, watches, id)

  watches[id] = :sound(added)
}

pub fn change(edit watches: Map<Text, Entry>, id: Str, make_change: pure fn(edit Watch)) {
  claim if (old watches).get(id) is some(:sound(before)) {
    watches.get(id) is some(:sound(after))
      and after == changed(before, make_change)
      and keeps_record(before, after)
  } else {
    identical(watches, old watches)
  }

  claim keeps_others(old watches, watches, id)

  if edit watches.get(id) is some(:sound(found)) { make_change(edit found) }
}

// Only the claim above uses this.
fn changed(before: Watch, make_change: pure fn(edit Watch)) -> Watch {
  var after = before
  make_change(edit after)
  after
}

pub fn delete(edit watches: Map<Text, Entry>, id: Str) {
  claim not watches.has(id)
  claim keeps_others(old watches, watches, id)

  watches.retain((other, _) => other != id)
}

spec fn keeps_others(before: Map<Text, Entry>, after: Map<Text, Entry>, id: Str) -> Bool {
  every other: Text { other == id or after.get(other) == before.get(other) }
}
