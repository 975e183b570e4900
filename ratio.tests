expect Ratio(2, 4) == Ratio(-1, -2)
expect Ratio(0, -7) == Ratio.whole(0)
expect Ratio(1, 10).plus(Ratio(2, 10)) == Ratio(3, 10)

expect "{Ratio.whole(0)} {Ratio.whole(100)} {Ratio.whole(-3)}" == "0 100 -3"
expect "{Ratio(25, 2)} {Ratio(-1, 80)} {Ratio(1, 1024)}" == "12.5 -0.0125 0.0009765625"
expect "{Ratio(2, 6)} {Ratio(7, -30)}" == "1/3 -7/30"

expect Ratio(5, 2).to_int(:half_even) == 2 and Ratio(-5, 2).to_int(:floor) == -3
expect rounded_up(Ratio(7, 3)) == Ratio.whole(3) and rounded_up(Ratio.whole(2)) == Ratio.whole(2)
expect Ratio.from_float(-12.375) == Ratio(-99, 8)
expect Ratio.from_float(F64.infinity()) is none

test "arithmetic agrees with the rules for fractions" (a: i8, b: i8, c: i8, d: i8) {
  if b == 0 or d == 0 { return }
  left = Ratio(a, b)
  right = Ratio(c, d)
  expect left.plus(right) == Ratio(Int(a) * d + Int(c) * b, Int(b) * d)
  expect left.minus(right) == Ratio(Int(a) * d - Int(c) * b, Int(b) * d)
  expect difference(left, right) == left.minus(right)
  expect left.times(right) == Ratio(Int(a) * c, Int(b) * d)
  expect left.compare(right) == ((Int(a) * d - Int(c) * b) * b * d).sign()
}

test "numbers may outgrow an Int" {
  largest = Ratio.whole(Int.max_value())
  expect largest.times(largest).to_int(:down) is none
  expect largest.times(largest).times(Ratio(1, Int.max_value())) == largest
  expect Ratio(Int.min_value(), -1) == largest.plus(Ratio.whole(1))
}

test "a finite float comes back unchanged" (number: F64) {
  expect Ratio.from_float(number)?.to_float()
    == if number.is_finite() { some(number) } else { none }
}

test "the largest and smallest floats are exact" {
  number = each(F64.max_value(), F64.from_bits(1))
  expect Ratio.from_float(number)?.to_float() == number
}
