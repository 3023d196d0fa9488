// How far from the center the first curve's midpoint lies.
fn valley(suddenness: Suddenness) -> F64 {
  numbers = ring(100.0, suddenness).replace("M", "").replace("Q", " ").split(' ').list()
  n = numbers[..6].map(word => word.to_float() else panic("not a number"))
  (x, y) = ((n[0] + 2.0 * n[2] + n[4]) / 4.0, (n[1] + 2.0 * n[3] + n[5]) / 4.0)
  (x * x + y * y).sqrt()
}

test "a swelling noise is a circle, and each step of suddenness cuts deeper spikes" {
  expect (valley(0) - 100.0).abs() < 0.2
  for suddenness in 1..=5 { expect valley(suddenness) < valley(suddenness - 1) - 5.0 }
}
