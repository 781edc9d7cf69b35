// Free hours, which repeat every week. Everyone states them in the company's own time zone.
import json { Json }

pub type Day = mon | tue | wed | thu | fri | sat | sun
pub type Hour = Int where 0 <= it <= 24

// The hours from `from` o'clock until `to` o'clock.
pub data Span { day: Day, from: Hour, to: Hour } where from < to, "has to end after it starts"
pub Span is Json

// A bit for each hour of each day, since a matching compares millions of weeks.
pub type Week { days: [u32; 7] }

pub fn Week.of(spans: [Span]) -> Week {
  var days = [u32(0); 7]
  for span in spans {
    for hour in span.from..span.to { days[Int(span.day)] |= u32(1) << hour }
  }

  Week { days }
}

pub fn Week.overlaps(self, other: Week) -> Bool {
  any day in 0..7 { (@days[day] & other.days[day]) != 0 }
}

pub const any_time: List<Span> = Day.all.map(day => Span { day, from: 0, to: 24 })
