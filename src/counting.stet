// The arithmetic that several rules share. Each rule has its own factor.

// Whether n things are few beside a crowd, which takes at least `factor` times n² in the crowd. It
// has to grow with the square, so that a sizable minority doesn't count as few.
pub fn are_few(n: Int, crowd: Int, factor: Int) -> Bool { n >= 1 and n <= crowd / factor / n }

// Of two middle values, it's the lower.
pub fn median_of<T: Ordered + Copy>(values: [T]) -> T {
  require values.size > 0

  values.sorted()[(values.size - 1) / 2]
}
