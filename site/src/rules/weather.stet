// Showers come and go on a timetable, and the bog floods a little behind each one.
import ./grid { ticks_a_second }

pub type Percent = Int where 0 <= it <= 100

// `rain` is how hard it's falling, and `flood` is how much of it is still lying about.
pub data Weather { rain: Percent = 0, flood: Percent = 0 }

const cycle_seconds = 200
const shower_begins = 70

pub fn weather_at(tick: Size) -> Weather {
  since = tick % (cycle_seconds * ticks_a_second) - shower_begins * ticks_a_second
  Weather { rain: swell(since, 8, 35), flood: swell(since, 30, 75) }
}

// Rises from 0 to 100 over `ramp` seconds, and falls as slowly to reach 0 at `end` seconds.
fn swell(ticks: Int, ramp: Int, end: Int) -> Percent {
  from_either_end = min(ticks, end * ticks_a_second - ticks)
  (from_either_end * 100 / (ramp * ticks_a_second)).clamp(0, 100)
}

expect weather_at(0) == Weather {}
expect weather_at(85 * ticks_a_second) == Weather { rain: 100, flood: 50 }
expect weather_at(130 * ticks_a_second) == Weather { rain: 0, flood: 50 }
expect weather_at(150 * ticks_a_second) == Weather {}
