// Time, in the whole minutes that it's booked and billed in.
import json { Json }
import sql { Row }

const last_minute = 4_223_371_679  // 9999-12-31T23:59Z
const micros_in_minute = 60_000_000

// A minute of the clock, counted from the start of 1970. In JSON and SQL it's the time it begins.
pub type Minute = distinct Int where 0 <= Int(it) <= last_minute

// No time is later than this.
pub const end_of_time = Minute(last_minute)

pub Minute is StandIn {
  is_lossless = true
  rejection = "must be a whole minute, in the years 1970 to 9999"

  fn stand_in(self) -> Moment { Moment.from_seconds(Int(self) * 60) }

  fn from_stand_in(take moment: Moment) -> Minute? {
    if moment.micros() % micros_in_minute != 0 { return none }
    number = moment.micros() / micros_in_minute
    if 0 <= number <= last_minute { Minute(number) } else { none }
  }
}

pub Minute is Json
pub Minute is Row

// Returns how many minutes there are from `start` up to `end`, which is negative if `end` is first.
pub fn between(start: Minute, end: Minute) -> Int { Int(end) - Int(start) }

expect json.decode<Minute>(`"1970-01-01T02:05:00+01:00"`) == Minute(65)
expect json.encode(Minute(last_minute)) == `"9999-12-31T23:59:00.000Z"`
expect json.try_decode<Minute>(`"2027-03-01T09:00:30Z"`) is none
expect json.try_decode<Minute>(`"1969-12-31T23:59:00Z"`) is none
expect json.try_decode<Minute>(`"9999-12-31T23:59:00-01:00"`) is none
