import ./months { month }

pub fn span(first: Str, last: Str) -> Span { Span { first: month(first), last: month(last) } }

expect span("2027-11", "2028-02").length() == 4
expect span("2027-11", "2028-02").label() == "Nov 2027 – Feb 2028"
expect span("2027-11", "2027-11").label() == "Nov 2027"
expect span("2027-12", "2028-01").whole_years() == span("2027-01", "2028-12")

test "what's taken out may overlap, stick out and be in any order" {
  taken = [span("2027-11", "2028-05"), span("2027-04", "2027-06"), span("2027-03", "2027-04")]
  expect span("2027-01", "2027-12").without(taken)
    == [span("2027-01", "2027-02"), span("2027-07", "2027-10")]
}

test "spans that only touch don't overlap" {
  expect span("2027-01", "2027-03").overlap(span("2027-04", "2027-06")) is none
  expect span("2027-01", "2027-04").overlap(span("2027-04", "2027-06"))
    == span("2027-04", "2027-04")
}

test "cutting a span at a month loses nothing" (whole: Span, cut: Month) {
  expect (whole.before(cut)?.length() else 0) + (whole.since(cut)?.length() else 0)
    == whole.length()
}
