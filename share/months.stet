// Calendar months, which are the only unit of time in a plan.
import time

const first_year = 1990
const last_year = 2099

// Months are numbered from January of the year 0, so the next one is always one more. The limits
// keep a mistyped year from stretching every chart over centuries.
pub type Month = distinct Int where first_year * 12 <= it <= last_year * 12 + 11

pub const latest = Month(last_year * 12 + 11)

// Each month once, in order. A claim says what a figure should be by counting these.
pub spec fn calendar() -> List<Month> {
  opaque

  claim result.size == (last_year - first_year + 1) * 12
  claim every i, month in result { Int(month) == first_year * 12 + i }

  range_list(first_year * 12, Int(latest) + 1).map(number => Month.of(number) else latest)
}

// This is the form that a month field, an address and a pasted list use, such as 2027-03.
pub Month is Shown {
  fn text(self) -> Text { "{@year()}-{@number_in_year().zero_pad(2)}" }
}

pub Month is FromText {
  misfit = "must be a month from 1990 to 2099, such as 2031-06"

  fn read(text: Str) -> Month? {
    parsed = try time.YearMonth.parse(text.trim())
    in_year(parsed.year, parsed.month)
  }
}

// January is 1.
pub fn in_year(year: time.Year, number: time.Month) -> Month? { Month.of(year * 12 + number - 1) }

// The month of UTC that a moment is in.
pub fn at(moment: Moment) -> Month {
  // Both the store's rules and the code that they judge get the present month from here.
  claim Int(result) == time.date(moment).year * 12 + time.date(moment).month - 1

  date = time.date(moment)
  in_year(date.year, date.month) else panic("the clock is outside the years that can be planned")
}

pub fn Month.year(self) -> time.Year { Int(self) / 12 }
pub fn Month.number_in_year(self) -> time.Month { Int(self) % 12 + 1 }
pub fn Month.plus(self, count: i32) -> Month? { Month.of(Int(self) + count) }

// Such as "Mar".
pub fn Month.short_name(self) -> Text { time.month_names[@number_in_year() - 1].first_bytes(3) }

// Such as "Mar 2027".
pub fn Month.label(self) -> Text { "{@short_name()} {@year()}" }
