// The plan's time, which is counted in whole minutes.
import time { Timestamp }

// Minutes since the start of 1970, in UTC.
pub type Minute = Int

pub const minutes_per_day = 24 * 60

// The last minute of the year 9999, after which a time can't be written.
pub const end_of_time: Minute = 4_223_371_679

// The time from one minute to another, including both.
pub data Span { from: Minute, to: Minute }

// Whether one of the two ends at least `margin` minutes before the other begins.
pub fn Span.is_apart_from(self, other: Span, margin: Int) -> Bool {
  @to + margin <= other.from or other.to + margin <= @from
}

// This is an i128 so that it can't overflow, which lets claims use it.
pub fn Span.length(self) -> i128 { i128(@to) - i128(@from) }

pub fn Span.later_by(self, minutes: Int) -> Span {
  Span { from: @from + minutes, to: @to + minutes }
}

pub fn at_or_after(moment: Moment) -> Minute { moment.round_up(1m).seconds() / 60 }
pub fn at_or_before(moment: Moment) -> Minute { moment.round_down(1m).seconds() / 60 }
pub fn timestamp(minute: Minute) -> Timestamp { Timestamp.of(Moment.from_seconds(minute * 60)) }

expect "{timestamp(end_of_time)}" == "9999-12-31T23:59:00Z"
