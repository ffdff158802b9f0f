// Why adding up the lengths of spans counts their months.
part of spans

pub proof fn length_counts_months(span: Span) {
  claim span.length() == months.calendar().count(month => span.has(month))

  prove every n in 0..=months.calendar().size {
    months.calendar()[..n].count(month => span.has(month))
      == (Int(months.calendar()[0]) + n - Int(span.first)).clamp(0, span.length())
  }
}

proof fn lengths_count_months(spans: [Span]) {
  claim if are_in_order_and_apart(spans) {
    spans.sum(span => span.length()) == months.calendar().count(month => cover(spans, month))
  }

  if are_in_order_and_apart(spans) and spans.last() is some(latest) {
    earlier = spans[..spans.size - 1]
    lengths_count_months(earlier)
    length_counts_months(latest)
    prove every span in earlier { span.last < latest.first }
    prove every month: Month {
      Int(cover(spans, month)) == Int(cover(earlier, month)) + Int(latest.has(month))
    }

    prove months.calendar().count(month => cover(spans, month))
      == months.calendar().count(month => cover(earlier, month))
        + months.calendar().count(month => latest.has(month))
  }
}

pub proof fn only_one_has(spans: [Span], month: Month) {
  require are_in_order_and_apart(spans)
  claim spans.count(span => span.has(month)) == Int(cover(spans, month))

  if spans.last() is some(latest) {
    earlier = spans[..spans.size - 1]
    only_one_has(earlier, month)
  }
}
