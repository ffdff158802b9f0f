// Stretches of months, and what's left of one when others are taken out of it.
import ./months { Month }

part proofs/spans

// Both ends are included.
pub data Span { first: Month, last: Month } where first <= last

// Returns none if there are no such months.
pub fn between(first: Month, last: Month) -> Span? {
  if first <= last { Span { first, last } } else { none }
}

pub fn Span.has(self, month: Month) -> Bool { @first <= month <= @last }
pub fn Span.length(self) -> Int { Int(@last) - Int(@first) + 1 }

pub fn Span.months(self) -> List<Month> { List.filled_by(@length(), i => Month(Int(@first) + i)) }

pub fn Span.overlap(self, other: Span) -> Span? {
  between(max(@first, other.first), min(@last, other.last))
}

// The part of it from `month` on.
pub fn Span.since(self, month: Month) -> Span? { between(max(@first, month), @last) }

// The rest of it.
pub fn Span.before(self, month: Month) -> Span? { between(@first, min(@last, try month.plus(-1))) }

// Widens it to begin in a January and end in a December.
pub fn Span.whole_years(self) -> Span {
  Span { first: Month(@first.year() * 12), last: Month(@last.year() * 12 + 11) }
}

// Such as "Mar 2027 – Jun 2028", or just "Mar 2027".
pub fn Span.label(self) -> Text {
  if @first == @last { @first.label() } else { "{@first.label()} – {@last.label()}" }
}

pub fn label(spans: [Span]) -> Text { spans.map(span => span.label()).join(", ") }

pub fn cover(spans: [Span], month: Month) -> Bool {
  // The code and the other claims both rest on this, so only this one would notice a mistake in it.
  claim result == any span in spans { span.first <= month <= span.last }

  spans.any(span => span.has(month))
}

pub fn total_length(spans: [Span]) -> Int {
  claim if are_in_order_and_apart(spans) {
    result == months.calendar().count(month => cover(spans, month))
  }

  proof lengths_count_months(spans)
  spans.sum(span => span.length())
}

pub fn first_month(spans: [Span]) -> Month? {
  claim if result is some(first) { cover(spans, first) }
  claim every month: Month {
    if are_in_order_and_apart(spans) and cover(spans, month) {
      result is some(first) and first <= month
    }
  }

  spans.first()?.first
}

// Returns how many of them have each month of `period`, in order.
pub fn count_by_month(spans: [Span], period: Span) -> List<Int> {
  claim result.size == period.length()
  claim every month: Month {
    if period.has(month) {
      result[Int(month) - Int(period.first)] == spans.count(span => span.has(month))
    }
  }

  period.months().map(month => spans.count(span => span.has(month)))
}

// Returns each stretch of `period` that some of them have, and how many of them do.
pub fn layers(spans: [Span], period: Span) -> List<(Span, Int)> {
  claim every (stretch, count) in result {
    count > 0 and every month: Month {
      if stretch.has(month) {
        period.has(month) and count == spans.count(span => span.has(month))
      }
    }
  }

  claim every month: Month {
    if period.has(month) and cover(spans, month) {
      any (stretch, _) in result { stretch.has(month) }
    }
  }

  counts = count_by_month(spans, period)
  var found = List<(Span, Int)>()
  for i, month in period.months() {
    invariant if i > 0 {
      found.last() is some((stretch, count))
        and Int(stretch.last) == Int(period.first) + i - 1
        and count == counts[i - 1]
    }

    invariant every (stretch, count) in found {
      every done: Month {
        if stretch.has(done) {
          period.has(done) and count == counts[Int(done) - Int(period.first)]
        }
      }
    }

    invariant every done: Month {
      if 0 <= Int(done) - Int(period.first) < i {
        any (stretch, _) in found { stretch.has(done) }
      }
    }

    if i > 0 and counts[i] == counts[i - 1] {
      found[found.size - 1].0.last = month
    } else {
      found.push((Span { first: month, last: month }, counts[i]))
    }
  }

  found.filter(((_, count)) => count > 0)
}

// Spans like these share no month, so adding up their lengths counts each month once.
pub spec fn are_in_order_and_apart(spans: [Span]) -> Bool {
  every i in 1..spans.size { Int(spans[i - 1].last) + 1 < Int(spans[i].first) }
}

// Returns the stretches of it that none of `others` has. Those may overlap, and be in any order.
pub fn Span.without(self, others: [Span]) -> List<Span> {
  claim every month: Month {
    cover(result, month) == (@has(month) and not cover(others, month))
  }

  claim are_in_order_and_apart(result)

  var left = List<Span>()
  for number in Int(@first)..=Int(@last) {
    // So far, it has just the earlier months that none of the others has.
    invariant every done: Month {
      cover(left, done) == (@first <= done and Int(done) < number and not cover(others, done))
    }

    month = Month(number)
    if not cover(others, month) { add_month(edit left, month) }
  }

  left
}

fn add_month(edit spans: List<Span>, month: Month) {
  proved require are_in_order_and_apart(spans) and every span in spans { span.last < month }
  claim are_in_order_and_apart(spans) and every span in spans { span.last <= month }
  claim every other: Month {
    cover(spans, other) == (cover(old spans, other) or other == month)
  }

  if spans.last() is some(latest) and Int(latest.last) + 1 == Int(month) {
    spans[spans.size - 1] = Span { first: latest.first, last: month }
  } else {
    spans.push(Span { first: month, last: month })
  }
}
