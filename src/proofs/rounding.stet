// Lemmas for the proof that a number rounds as both of its bounds do.
part of bounds

proof fn same_rounded(bounds: Bounds, places: Places) {
  claim every number: Fraction {
    if bounds.holds(number.value()) and bounds.low.rounded(places) == bounds.high.rounded(places) {
      number.rounded(places) == bounds.low.rounded(places)
    }
  } by {
    ratio.rounding_keeps_order(bounds.low.value(), number.value(), 10.power(places))
    ratio.rounding_keeps_order(number.value(), bounds.high.value(), 10.power(places))
    number.rounded(places).units.equals_by_value(bounds.low.rounded(places).units)
  }
}

proof fn same_percentage(bounds: Bounds) {
  claim every number: Fraction {
    if bounds.holds(number.value()) and bounds.low.percentage() == bounds.high.percentage() {
      number.percentage() == bounds.low.percentage()
    }
  } by {
    ratio.rounding_keeps_order(bounds.low.value(), number.value(), 10_000)
    ratio.rounding_keeps_order(number.value(), bounds.high.value(), 10_000)
    number.percentage().hundredths.equals_by_value(bounds.low.percentage().hundredths)
  }
}
