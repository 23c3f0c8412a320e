// The machine's arithmetic, on signed 64-bit numbers.
import ./program { Operator }

pub type Problem = division_by_zero | overflow

// What an operator means, on numbers with no limit. Division rounds toward 0.
pub spec fn exact(operator: Operator, a: Int, b: Int) -> Int {
  match operator {
    :add => a + b
    :sub => a - b
    :mul => a * b
    :div => if b == 0 { 0 } else { a / b }
    :mod => if b == 0 { 0 } else { a - a / b * b }
    :eq => if a == b { 1 } else { 0 }
    :ne => if a == b { 0 } else { 1 }
    :lt => if a < b { 1 } else { 0 }
    :le => if b < a { 0 } else { 1 }
    :gt => if b < a { 1 } else { 0 }
    :ge => if a < b { 0 } else { 1 }
  }
}

pub fn compute(operator: Operator, a: Int, b: Int) -> Int {
  claim never panics
  claim if succeeds { result == exact(operator, a, b) }
  claim fails
    == ((operator is :div | :mod and b == 0)
      or not (Int.min_value() <= exact(operator, a, b) <= Int.max_value()))

  if operator is :div | :mod and b == 0 { fail Problem.division_by_zero }
  match operator {
    :add => a.checked_add(b) else fail Problem.overflow
    :sub => a.checked_sub(b) else fail Problem.overflow
    :mul => a.checked_mul(b) else fail Problem.overflow
    :div => a.checked_div(b) else fail Problem.overflow
    // The smallest number's quotient by -1 overflows, though its remainder is 0.
    :mod => if b == -1 { 0 } else { a % b }
    :eq => truth(a == b)
    :ne => truth(a != b)
    :lt => truth(a < b)
    :le => truth(a <= b)
    :gt => truth(a > b)
    :ge => truth(a >= b)
  }
}

pub fn truth(is_true: Bool) -> Int {
  if is_true { 1 } else { 0 }
}

test "division rounds toward 0, and a remainder has the sign of the dividend" {
  expect compute(:div, -7, 2) == -3 and compute(:mod, -7, 2) == -1 and compute(:mod, 7, -2) == 1
}

test "an answer that doesn't fit is refused" {
  expect compute(:add, Int.max_value(), 1) fails :overflow
  expect compute(:div, Int.min_value(), -1) fails :overflow
  expect compute(:mod, Int.min_value(), -1) == 0
  expect compute(each(Operator.div, Operator.mod), 1, 0) fails :division_by_zero
}
