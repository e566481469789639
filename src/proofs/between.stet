// Lemmas about what holds for every number between two bounds.
part of bounds

proof fn same_rounded(bounds: Bounds, places: Places) {
  claim every number: Fraction {
    if bounds.holds(number.value()) and bounds.low.rounded(places) == bounds.high.rounded(places) {
      number.rounded(places) == bounds.low.rounded(places)
    }
  } by {
    ratio.rounding_keeps_order(bounds.low.value(), number.value(), 10.power(places))

    // The number is squeezed from both sides.
    ratio.rounding_keeps_order(number.value(), bounds.high.value(), 10.power(places))
    number.rounded(places).units.equals_by_value(bounds.low.rounded(places).units)
  }
}

proof fn same_percentage(bounds: Bounds) {
  claim every number: Fraction {
    if bounds.holds(number.value()) and bounds.low.percentage() == bounds.high.percentage() {
      number.percentage() == bounds.low.percentage()
    }
  } by {
    ratio.rounding_keeps_order(bounds.low.value(), number.value(), 10_000)
    ratio.rounding_keeps_order(number.value(), bounds.high.value(), 10_000)
    number.percentage().hundredths.equals_by_value(bounds.low.percentage().hundredths)
  }
}

proof fn distances_between(bounds: Bounds, point: Ratio) {
  spec (low, high) = (bounds.low.value(), bounds.high.value())
  claim every number: Ratio {
    if bounds.holds(number) {
      miss = number.distance(point)
      (if point.is_at_most(low) { low.distance(point).is_at_most(miss) })
        and (if high.is_at_most(point) { high.distance(point).is_at_most(miss) })
        and (if point.is_at_most(low) or point.is_at_most(number) {
          miss.is_at_most(high.distance(point))
        })
        and (if high.is_at_most(point) or number.is_at_most(point) {
          miss.is_at_most(low.distance(point))
        })
        and (if low.distance(point).is_at_most(high.distance(point)) {
          miss.is_at_most(high.distance(point))
        } else {
          miss.is_at_most(low.distance(point))
        })
    }
  } by {
    if point.is_at_most(low) {
      ratio.in_order(point, low, number)
      ratio.between_is_nearer(point, low, number)
    }

    // The same, from the other side.
    if high.is_at_most(point) {
      ratio.in_order(number, high, point)
      ratio.between_is_nearer(point, high, number)
    }

    (miss, from_low, from_high) =
      (number.distance(point), low.distance(point), high.distance(point))

    // The number is no farther than the end that's beyond it, whichever that is.
    if point.is_at_most(number) {
      ratio.between_is_nearer(point, number, high)
      if from_high.is_at_most(from_low) { ratio.in_order(miss, from_high, from_low) }
    }

    // The same, from the other side.
    if number.is_at_most(point) {
      ratio.between_is_nearer(point, number, low)
      if from_low.is_at_most(from_high) { ratio.in_order(miss, from_low, from_high) }
    }
  }
}
