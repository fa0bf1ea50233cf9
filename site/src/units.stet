// The times and heights that all of the rules work in.
import json { Json }

pub const hour = 60
pub const day = 24 * hour

// The end of the year 9999, which is as far as the calendar goes.
const last_minute = 4_223_371_679

// An instant, counted in minutes from the start of 1970 in UTC. The rules never see a time zone, so
// a change of the clocks can't move a deadline.
pub type Minute = Int where 0 <= it <= last_minute

pub type Meters = Decimal(2)

// No tide or surge on Earth comes near these limits, so a number beyond them is a slip of the keys.
pub type Height = Meters where -30 <= it <= 30, "Enter meters, from -30 to 30."
pub type Rise = Meters where 0 <= it <= 30, "Enter meters, from 0 to 30."

pub data Window { earliest: Minute, latest: Minute } where earliest <= latest
Window is Json
