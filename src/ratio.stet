// Fractions as the claims see them, with no limit on their size. Nothing here is ever run.

pub spec data Ratio { top: Int, bottom: Int } where top >= 0 and bottom > 0

pub spec fn Ratio.is_at_most(self, other: Ratio) -> Bool {
  @top * other.bottom <= other.top * @bottom
}

pub spec fn Ratio.is_below(self, other: Ratio) -> Bool { not other.is_at_most(self) }

// Returns the whole number that's nearest to this times the scale. A half goes up.
pub spec fn Ratio.rounded(self, scale: Int) -> Int { (2 * scale * @top + @bottom) / (2 * @bottom) }

pub proof fn in_order(a: Ratio, b: Ratio, c: Ratio) {
  require a.is_at_most(b), b.is_at_most(c)
  claim a.is_at_most(c)
  claim if c.is_at_most(a) { b.is_at_most(a) and c.is_at_most(b) }
}

pub proof fn rounding_keeps_order(a: Ratio, b: Ratio, scale: Int) {
  require a.is_at_most(b), scale >= 0
  claim a.rounded(scale) <= b.rounded(scale)
}
