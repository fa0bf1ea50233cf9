// A station's flood levels, which say what a height of water means there.
import unicode
import ./units { Meters, Rise }

pub const max_levels = 5

pub type LevelName = Text where 1 <= it.char_count() <= 30 and unicode.trim(it) == it
pub data Level { name: LevelName, height: Rise }

// Each level is under an id that outlasts any change to its name or its height.
pub type Levels = Map<Text, Level>

pub fn are_sound(levels: Levels) -> Bool {
  levels.size <= max_levels and levels.all((id, level) => {
    levels.all((other_id, other) => {
      id == other_id or (level.name != other.name and level.height != other.height)
    })
  })
}

pub type Refusal = too_many | repeated_name | repeated_height

// Why this level can't be put under this id, if it can't.
pub fn refusal(levels: Levels, id: Str, level: Level) -> Refusal? {
  if not levels.has(id) and levels.size >= max_levels { return :too_many }
  if levels.any((other_id, it) => other_id != id and it.name == level.name) {
    return :repeated_name
  }

  if levels.any((other_id, it) => other_id != id and it.height == level.height) {
    return :repeated_height
  }

  none
}

// Each level with its id.
pub fn lowest_first(levels: Levels) -> List<(Text, Level)> {
  claim is_permutation(result, levels.map((id, level) => (id, level)))
  claim every i in 1..result.size { result[i - 1].1.height <= result[i].1.height }

  levels.map((id, level) => (id, level)).sorted_by(((_, level)) => level.height)
}

// The highest level that this water is at or above.
pub fn reached(levels: Levels, water: Meters) -> Level? {
  claim if result is some(found) { levels.values().has(found) and found.height <= water }
  claim every _, level in levels {
    level.height > water or (result is some(found) and level.height <= found.height)
  }

  levels.values().filter(it => it.height <= water).max_by(it => it.height)
}

// The lowest level that this water is below.
pub fn next_above(levels: Levels, water: Meters) -> Level? {
  claim if result is some(found) { levels.values().has(found) and found.height > water }
  claim every _, level in levels {
    level.height <= water or (result is some(found) and found.height <= level.height)
  }

  levels.values().filter(it => it.height > water).min_by(it => it.height)
}
