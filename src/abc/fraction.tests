expect parse(each("3/8", " 3 / 8 ", "06/16"))?.to_float() == 0.375
expect parse("3")?.to_float() == 3.0
expect parse(each("", "/", "1/", "/2", "0", "1/0", "-1", "1.5", "1/2/2", "x")) is none
expect parse("100000000000000000000/200000000000000000000")?.to_float() == 0.5

expect Fraction(1, 10).plus(Fraction(2, 10)).to_float() == 0.3
expect Fraction(3, 1).halved(2).to_float() == 0.75

type Small = u64 where 1 <= it <= 1000

test "fractions agree with school arithmetic" (a: Small, b: Small, c: Small, d: Small) {
  (left, right) = (Fraction(a, b), Fraction(c, d))
  expect left.plus(right).to_float() == F64(a * d + c * b) / F64(b * d)
  expect left.times(right).to_float() == F64(a * c) / F64(b * d)
  expect left.is_under(right) == (a * d < c * b)
  expect left.rounded() == (F64(a) / F64(b)).round().to_int()
}
