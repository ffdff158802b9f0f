pub fn month(text: Str) -> Month { Month.read(text) else panic("that isn't a month") }

test "a month reads back from its text" (written: Month) {
  expect Month.read("{written}") == written
}

test "a month outside the calendar, or the years that can be planned, isn't read" {
  expect Month.read(each("", "2027", "2027-00", "2027-13", "1989-12", "2100-01", "soon")) is none
}

expect month("2027-03").label() == "Mar 2027"
expect month("2027-12").plus(1) == month("2028-01")
expect month("2099-12").plus(1) is none

test "a month ends at midnight in UTC" {
  last_second = time.parse("2027-03-31T23:59:59Z") else never
  expect at(last_second) == month("2027-03") and at(last_second + 1s) == month("2027-04")
}
