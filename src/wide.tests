import big { Integer }

fn slow_compare(a: i128, b: i128, c: i128, d: i128) -> Int {
  left = Integer.from_i128(a).mul(Integer.from_i128(b))
  left.compare(Integer.from_i128(c).mul(Integer.from_i128(d)))
}

test "products compare as big integers do" (a: Factor, b: Factor, c: Factor, d: Factor) {
  expect compare_products(a, b, c, d) == slow_compare(a, b, c, d)
}

test "products that differ by just one are told apart" {
  n: i128 = each(2, base - 1, base, base + 1, (1 << 125) - 2) * each(1, -1)
  expect compare_products(n, n, n - 1, n + 1) == 1
  expect compare_products(n - 1, n + 1, n, n) == -1
  expect compare_products(n, n + 1, n + 1, n) == 0
}
