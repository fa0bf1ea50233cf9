// The real watches, each under its id. A change to one never touches another.
import ./watch { Watch, keeps_record }

pub fn add(edit watches: Map<Text, Watch>, id: Str, added: Watch) {
  claim watches.get(id) == added
  claim keeps_others(old watches, watches, id)

  watches[id] = added
}

pub fn change(edit watches: Map<Text, Watch>, id: Str, make_change: pure fn(edit Watch)) {
  claim watches.has(id) == (old watches).has(id)
  claim if (old watches).get(id) is some(before) and watches.get(id) is some(after) {
    keeps_record(before, after)
  }

  claim keeps_others(old watches, watches, id)

  if edit watches.get(id) is some(found) { make_change(edit found) }
}

pub fn delete(edit watches: Map<Text, Watch>, id: Str) {
  claim not watches.has(id)
  claim keeps_others(old watches, watches, id)

  watches.retain((other, _) => other != id)
}

spec fn keeps_others(before: Map<Text, Watch>, after: Map<Text, Watch>, id: Str) -> Bool {
  every other: Text { other == id or after.get(other) == before.get(other) }
}
