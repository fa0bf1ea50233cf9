// A tide table, and what it says about a surge that peaks at some time within a window.
import json { Json }
import ./units { Height, Minute, Window, day, hour }

// That's two months. Each forecast is saved with its own table, and a browser has little room.
pub const max_tides = 250

// Some coasts do have tides that are further apart than this, so it's asked about and not refused.
pub const longest_usual_gap = 15 * hour

pub type Turn = high | low
pub data Tide { at: Minute, height: Height, turn: Turn }

// Highs and lows take turns, and even a slow tide turns once a day. So two neighbors that fail this
// have a row missing between them, or a slip in one.
pub fn can_follow(before: Tide, after: Tide) -> Bool {
  is_in_time = before.at < after.at <= before.at + day
  is_in_time and match before.turn {
    :high => after.turn == :low and after.height <= before.height
    :low => after.turn == :high and after.height >= before.height
  }
}

pub type TideTable { pub readonly tides: List<Tide> }
  claim @tides.size <= max_tides
  claim every i in 1..@tides.size { can_follow(@tides[i - 1], @tides[i]) }
  // allow(slow-guard): a table has at most max_tides rows.
  claim every j in 0..@tides.size {
    every i in 0..j { @tides[i].at < @tides[j].at }
  }

pub TideTable is Json

pub fn TideTable.new() -> TideTable { TideTable { tides: [] } }

// Returns false if the table is full, or the tide can't follow its last one.
pub fn TideTable.add(edit self, tide: Tide) -> Bool {
  spec is_next = (old @tides).last().map(last => can_follow(last, tide)) else true
  claim result == (old @tides.size < 250 and is_next)
  claim if result { @tides == old @tides + [tide] } else { identical(self, old self) }

  if @tides.size == max_tides { return false }
  if @tides.last() is some(last) and not can_follow(last, tide) { return false }
  @tides.push(tide)
  true
}

pub fn TideTable.covers(self, window: Window) -> Bool {
  @tides.size > 0 and @tides[0].at <= window.earliest and window.latest < @tides[@tides.size - 1].at
}

// The position of the last tide at or before this time.
fn TideTable.last_turn(self, at: Minute) -> Size {
  require @tides.size > 0 and @tides[0].at <= at
  claim result < @tides.size and @tides[result].at <= at
  claim every i in result + 1..@tides.size { @tides[i].at > at }

  @tides.find_last_where(tide => tide.at <= at) else panic("the first tide is early enough")
}

// The soonest that the water can be at its highest. If the surge peaks on a rising tide, the water
// climbs until then at least. On a falling tide, it may have topped out at the high tide before.
pub fn TideTable.soonest_crest(self, peak: Window) -> Minute {
  require @covers(peak)
  claim result <= peak.earliest
  claim every i in 1..@tides.size {
    if @tides[i - 1].at <= peak.earliest < @tides[i].at {
      result == if @tides[i].turn == :high { peak.earliest } else { @tides[i - 1].at }
    }
  }

  before = @tides[@last_turn(peak.earliest)]
  if before.turn == :high { before.at } else { peak.earliest }
}

// If the window ends on a rising tide, the water may go on climbing until that turns.
pub fn TideTable.latest_crest(self, peak: Window) -> Minute {
  require @covers(peak)
  claim result >= peak.latest
  claim every i in 1..@tides.size {
    if @tides[i - 1].at <= peak.latest < @tides[i].at {
      result == if @tides[i].turn == :high { @tides[i].at } else { peak.latest }
    }
  }

  after = @tides[@last_turn(peak.latest) + 1]
  if after.turn == :high { after.at } else { peak.latest }
}

// The highest tide that the surge could ride on: the highest within the window or on either side.
pub fn TideTable.highest_around(self, peak: Window) -> Height {
  require @covers(peak)
  claim every i in 0..@tides.size {
    if is_around(@tides, i, peak) { @tides[i].height <= result }
  }

  claim any i in 0..@tides.size { is_around(@tides, i, peak) and @tides[i].height == result }

  first = @last_turn(peak.earliest)
  last = @last_turn(peak.latest) + 1
  var highest = first
  for i in first..=last {
    invariant every j in first..i { @tides[j].height <= @tides[highest].height }

    if @tides[i].height > @tides[highest].height { highest = i }
  }

  @tides[highest].height
}

// No other tide comes between this one and the window.
spec fn is_around(tides: [Tide], i: Int, window: Window) -> Bool {
  0 <= i < tides.size
    and (i == 0 or tides[i - 1].at <= window.latest)
    and (i == tides.size - 1 or tides[i + 1].at > window.earliest)
}

// The neighboring tides between which rows may be missing, where that would matter to the surge.
pub fn TideTable.long_gaps(self, peak: Window) -> List<(Tide, Tide)> {
  claim result.is_empty() == not has_long_gap(@tides, peak)
  claim every i in 1..@tides.size {
    result.has((@tides[i - 1], @tides[i])) == is_long_gap(@tides[i - 1], @tides[i], peak)
  }

  var gaps = List<(Tide, Tide)>()
  for i in 1..@tides.size {
    (before, after) = (@tides[i - 1], @tides[i])
    is_in_peak = before.at <= peak.latest and peak.earliest <= after.at
    if is_in_peak and after.at - before.at > longest_usual_gap { gaps.push((before, after)) }
  }

  gaps
}

pub spec fn has_long_gap(tides: [Tide], window: Window) -> Bool {
  any i in 1..tides.size { is_long_gap(tides[i - 1], tides[i], window) }
}

// Some minute of the window lies from one tide to the next, and those are over 15 hours apart.
spec fn is_long_gap(before: Tide, after: Tide, window: Window) -> Bool {
  after.at - before.at > 15 * 60 and max(before.at, window.earliest) <= min(after.at, window.latest)
}
