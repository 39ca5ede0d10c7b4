// Two fractions that differ do so by at least one part in the product of their totals.
part of fairness

// `p` and `q` are a / s and b / t, each to the nearest part in `full_lot`.
proof fn rounding_keeps_order(a: Int, s: Int, p: Int, b: Int, t: Int, q: Int) {
  require s > 0 and t > 0 and s * t <= full_lot
  require -s < 2 * (p * s - a * full_lot) <= s
  require -t < 2 * (q * t - b * full_lot) <= t
  claim (p < q) == (a * t < b * s)

  // Together, the two roundings move the gap between the fractions by less than one part.
  prove -s * t < (q - p) * (s * t) - (b * s - a * t) * full_lot < s * t
}
