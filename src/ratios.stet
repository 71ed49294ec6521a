// The fractions that claims are written in. They needn't be in lowest terms, and none of this is
// compiled.

internal spec data Ratio { top: Int, bottom: Int } where bottom > 0

internal spec fn Ratio.plus(self, other: Ratio) -> Ratio {
  opaque

  Ratio { top: @top * other.bottom + other.top * @bottom, bottom: @bottom * other.bottom }
}

internal spec fn Ratio.inverse(self) -> Ratio {
  require @top > 0

  Ratio { top: @bottom, bottom: @top }
}

internal spec fn Ratio.equals(self, other: Ratio) -> Bool {
  opaque

  @top * other.bottom == other.top * @bottom
}

internal proof fn equals_is_transitive(a: Ratio, b: Ratio, c: Ratio) {
  require a.equals(b), b.equals(c)
  claim a.equals(c)
}

internal proof fn sums_are_equal(a: Ratio, b: Ratio, c: Ratio, d: Ratio) {
  require a.equals(b), c.equals(d)
  claim a.plus(c).equals(b.plus(d))
}

internal proof fn sum_is_nonnegative(a: Ratio, b: Ratio) {
  require a.top >= 0, b.top >= 0
  claim a.plus(b).top >= 0
}
