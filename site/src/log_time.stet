// A date and a time of day as a log wrote them, to the second and with no zone.
import time

pub const month_names: List<Text> = [
  "Jan", "Feb", "Mar", "Apr", "May", "Jun", "Jul", "Aug", "Sep", "Oct", "Nov", "Dec",
]

// A date that has no year may be February 29.
const leap_year = 2028

// A syslog's older form has no year.
pub data LogTime { year: u16?, month: u8, day: u8, hour: u8, minute: u8, second: u8 }

// Whether there's such a day and such a time. A minute may have a leap second.
pub fn LogTime.is_possible(self) -> Bool {
  time.Date.of(@year else leap_year, @month, @day) is not none
    and @hour < 24
    and @minute < 60
    and @second <= 60
}

// A number that's greater for a later time. Only compare two that both have a year, or both lack
// one.
pub fn LogTime.rank(self) -> Int {
  days = (Int(@year else 0) * 100 + @month) * 100 + @day
  ((days * 100 + @hour) * 100 + @minute) * 100 + @second
}

pub fn LogTime.text(self) -> Text {
  clock = "{@hour.zero_pad(2)}:{@minute.zero_pad(2)}:{@second.zero_pad(2)}"
  year = @year else return "{month_names[@month - 1]} {@day} {clock}"
  "{year.zero_pad(4)}-{@month.zero_pad(2)}-{@day.zero_pad(2)} {clock}"
}
