import ./helpers { on, span }

test "a day's text reads back" (day: Day) { expect Day.read("{day}") == day }

test "only a real date is read" {
  expect Day.read(each("2027-02-29", "2027-1-5", "", "20270105")) is none
}

test "adding months stops at the end of a short month" {
  expect on("2028-01-31").plus_months(1) == on("2028-02-29")
  expect on("2028-01-31").plus_months(-2) == on("2027-11-30")
}

test "adding months fails at the calendar's ends" {
  expect on("9999-12-01").plus_months(1) fails OutsideCalendar {}
  expect on("0000-01-31").plus_months(-1) fails OutsideCalendar {}
}

test "months are counted without regard to their days" {
  expect on("2027-01-31").months_until(on("2027-02-01")) == 1
  expect on("2027-01-01").months_until(on("2025-12-31")) == -13
  expect on("2027-01-31").start_of_month() == on("2027-01-01")
}

test "a span includes both of its ends" {
  february = span("2028-02-01", "2028-02-29")
  expect february.days() == 29
  expect february.has(on(each("2028-02-01", "2028-02-29")))
  expect not february.has(on(each("2028-01-31", "2028-03-01")))
}

test "spans are merged if they touch or overlap, and not across a day's gap" {
  spans = [
    span("2027-02-02", "2027-02-03"),
    span("2027-01-11", "2027-01-31"),
    span("2027-01-01", "2027-01-10"),
    span("2027-01-12", "2027-01-13"),
  ]
  expect merged(spans) == [span("2027-01-01", "2027-01-31"), span("2027-02-02", "2027-02-03")]
}

test "whole months run from a first day to a last, even in a leap year or at the calendar's end" {
  expect span("2027-02-01", each("2027-02-28", "2028-02-29", "9999-12-31")).is_whole_months()
  expect not span("2027-02-01", each("2027-02-01", "2027-03-30", "2028-02-28")).is_whole_months()
  expect not span(each("2027-01-31", "2027-02-02"), "2027-02-28").is_whole_months()
}
