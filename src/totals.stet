// What some openings add up to.
import ./openings { Id, Opening }
import ./report { Second }

pub data Total {
  openings: Int = 0,
  reports: Int = 0,
  hours: [Int; 24] = [0; 24],  // how many of their seconds fell in each UTC hour of the day
  longest: (Id, Opening)? = none,
}

pub fn Total.seconds(self) -> Int { @hours.sum() }

type Hour = Int where 0 <= it < 24

// How many of the seconds from 1970 until `time` fell in this hour of the day.
fn seconds_before(time: Second, hour: Hour) -> Int {
  time / 86_400 * 3_600 + (time % 86_400 - hour * 3_600).clamp(0, 3_600)
}

// Of the openings that lasted longest, it keeps the one that was added first.
pub fn Total.add(edit self, id: Id, opening: Opening) {
  @openings += 1
  @reports += opening.reports
  for hour in 0..24 {
    @hours[hour] += seconds_before(opening.last_heard, hour) - seconds_before(id.1, hour)
  }

  if @longest is some((best_id, best)) and best.lasted(best_id) >= opening.lasted(id) { return }
  @longest = (id, opening)
}
