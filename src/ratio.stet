// Fractions as the claims see them, with no limit on their size. Nothing here is ever run.

pub spec data Ratio { top: Int, bottom: Int } where top >= 0 and bottom > 0

pub spec fn Ratio.is_at_most(self, other: Ratio) -> Bool {
  @top * other.bottom <= other.top * @bottom
}

pub spec fn Ratio.is_below(self, other: Ratio) -> Bool { not other.is_at_most(self) }

// Returns the whole number that's nearest to this times the scale. A half goes up.
pub spec fn Ratio.rounded(self, scale: Int) -> Int { (2 * scale * @top + @bottom) / (2 * @bottom) }

pub spec fn Ratio.distance(self, other: Ratio) -> Ratio {
  Ratio { top: (@top * other.bottom - other.top * @bottom).abs(), bottom: @bottom * other.bottom }
}

pub spec fn Ratio.plus(self, other: Ratio) -> Ratio {
  Ratio { top: @top * other.bottom + other.top * @bottom, bottom: @bottom * other.bottom }
}

pub spec fn total(ratios: [Ratio]) -> Ratio {
  last = ratios.last() else return Ratio { top: 0, bottom: 1 }
  total(ratios[..ratios.size - 1]).plus(last)
}

pub spec fn mean(ratios: [Ratio]) -> Ratio {
  Ratio { ..total(ratios), bottom: total(ratios).bottom * max(ratios.size, 1) }
}

pub proof fn in_order(a: Ratio, b: Ratio, c: Ratio) {
  require a.is_at_most(b), b.is_at_most(c)
  claim a.is_at_most(c)
  claim if c.is_at_most(a) { b.is_at_most(a) and c.is_at_most(b) }
}

// Sorting by ratios needs this.
pub proof fn always_in_order() {
  claim every a: Ratio, b: Ratio, c: Ratio {
    if a.is_at_most(b) and b.is_at_most(c) { a.is_at_most(c) }
  }
}

pub proof fn rounding_keeps_order(a: Ratio, b: Ratio, scale: Int) {
  require a.is_at_most(b), scale >= 0
  claim a.rounded(scale) <= b.rounded(scale)
}

// On one side of a point, what's between it and another number is no farther from it.
pub proof fn between_is_nearer(point: Ratio, near: Ratio, far: Ratio) {
  require (point.is_at_most(near) and near.is_at_most(far))
    or (far.is_at_most(near) and near.is_at_most(point))
  claim near.distance(point).is_at_most(far.distance(point))
}

proof fn plus_keeps_order(a: Ratio, b: Ratio, c: Ratio, d: Ratio) {
  require a.is_at_most(b), c.is_at_most(d)
  claim a.plus(c).is_at_most(b.plus(d))
}

pub proof fn mean_keeps_order(less: [Ratio], more: [Ratio]) {
  require less.size == more.size, every at in 0..less.size { less[at].is_at_most(more[at]) }
  claim total(less).is_at_most(total(more))
  claim mean(less).is_at_most(mean(more))

  if less.size > 0 {
    last = less.size - 1
    mean_keeps_order(less[..last], more[..last])
    plus_keeps_order(total(less[..last]), total(more[..last]), less[last], more[last])
  }
}
