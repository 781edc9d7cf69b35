// Free hours, which repeat every week. Everyone states them in the company's own time zone.
import json { Json }

pub type Day = mon | tue | wed | thu | fri | sat | sun
pub type Hour = Int where 0 <= it <= 24

// The hours from `from` o'clock until `to` o'clock.
pub data Span { day: Day, from: Hour, to: Hour } where from < to, "has to end after it starts"
pub Span is Json

// A bit for each hour of each day, since a matching compares millions of weeks.
pub type Week { days: [u32; 7] }

pub fn Week.of(spans: [Span]) -> Week {
  claim result.stands_for(spans)

  var days = [u32(0); 7]
  for span in spans { days[Int(span.day)] |= span.bits() }

  Week { days }
}

fn Span.bits(self) -> u32 {
  claim every hour in 0..32 { has_bit(result, hour) == (@from <= hour < @to) }

  (u32(1) << @to) - (u32(1) << @from)
}

pub fn Week.overlaps(self, other: Week) -> Bool {
  any day in 0..7 { (@days[day] & other.days[day]) != 0 }
}

pub const any_time: List<Span> = Day.all.map(day => Span { day, from: 0, to: 24 })

// ## The bits say what the spans do

pub spec fn can_meet(ours: [Span], theirs: [Span]) -> Bool {
  any one in ours {
    any other in theirs {
      one.day == other.day and one.from < other.to and other.from < one.to
    }
  }
}

pub spec fn Week.stands_for(self, spans: [Span]) -> Bool {
  every day in 0..7 {
    every hour in 0..32 { has_bit(@days[day], hour) == is_free(spans, day, hour) }
  }
}

spec fn is_free(spans: [Span], day: Int, hour: Int) -> Bool {
  any span in spans { Int(span.day) == day and span.from <= hour < span.to }
}

spec fn has_bit(bits: u32, hour: Int) -> Bool { 0 <= hour < 32 and ((bits >> hour) & 1) == 1 }

pub proof fn overlap_is_meeting(one: Week, ours: [Span], other: Week, theirs: [Span]) {
  require one.stands_for(ours), other.stands_for(theirs)

  claim one.overlaps(other) == can_meet(ours, theirs)

  prove every a in ours {
    every b in theirs {
      if a.day == b.day and a.from < b.to and b.from < a.to {
        is_free(ours, Int(a.day), max(a.from, b.from))
          and is_free(theirs, Int(a.day), max(a.from, b.from))
      }
    }
  }
}
