// Watches as text, in a file or in the browser's storage. Each is judged alone as it's read.
import json { Json, RawJson }
import ./drill { Drill }
import ./local_time
import ./shelf { Entry }
import ./watch { Watch }

pub fn read_watch(text: Str) -> Watch? {
  watch = try json.try_decode<Watch>(text)
  if local_time.is_known(watch.zone) { watch } else { none }
}

pub fn read_drill(text: Str) -> Drill? {
  drill = try json.try_decode<Drill>(text)
  if local_time.is_known(drill.watch.zone) { drill } else { none }
}

// This is none only if the text can't be split into watches.
pub fn read_shelf(text: Str) -> Map<Text, Entry>? {
  // Nearly always they're all sound, and one pass reads them as the type that saved/ has recorded.
  if json.try_decode<Map<Text, Watch>>(text) is some(watches)
      and watches.all((_, watch) => local_time.is_known(watch.zone)) {
    return Map.of_pairs(watches.map((id, watch) => (id, Entry.sound(watch))))
  }

  var entries = Map<Text, Entry>()
  for id, raw in try json.try_decode<Map<Text, RawJson>>(text) {
    entries[id] = if read_watch(raw.text()) is some(watch) { :sound(watch) } else { :damaged(raw) }
  }

  entries
}

pub fn write_shelf(entries: Map<Text, Entry>) -> Text {
  var written = json.object()
  for id, entry in entries {
    written = match entry {
      :sound(watch) => written.put(id, watch)
      :damaged(raw) => written.put(id, raw)
    }
  }

  written.finish()
}

data Named is Json { storm: Text }

// A damaged watch's storm, if that much can still be read.
pub fn storm_of(damaged: RawJson) -> Text? { json.try_decode<Named>(damaged.text())?.storm }
