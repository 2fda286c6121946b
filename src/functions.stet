// The functions that a formula can call. Angles are in radians.
import math
import ./number { Fault, Number }
import ./ratio

// Beyond this, a float doesn't hold enough of an angle to say where in its turn it is.
const max_angle = 1e9

const one = number.exact(ratio.whole(1))
const half_turn_in_degrees = number.exact(ratio.whole(180))

pub table Function | arity: Size {
  sqrt             | 1
  cbrt             | 1
  exp              | 1
  ln               | 1
  log10            | 1
  sin              | 1
  cos              | 1
  tan              | 1
  asin             | 1
  acos             | 1
  atan             | 1
  radians          | 1
  degrees          | 1
  abs              | 1
  floor            | 1
  ceil             | 1
  round            | 1
  min              | 2
  max              | 2
}

pub fn pi() -> Number {
  number.of_float(math.pi) catch _ { panic("pi is finite") }
}

pub fn Function.apply(self, arguments: [Number]) -> Number {
  require arguments.size == @arity

  x = arguments[0]
  match self {
    :sqrt => {
      if x.settled().is_negative() { fail Fault.negative_root }
      number.of_float(x.to_float().sqrt())
    }
    :cbrt => number.of_float(x.to_float().cbrt())
    :exp => number.of_float(x.to_float().exp())
    :ln => number.of_float(logarithm(x))
    :log10 => number.of_float(logarithm(x) / F64(10).ln())
    :sin => sine(x)
    :cos => cosine(x)
    :tan => sine(x).divided_by(cosine(x)) catch :division_by_zero { fail Fault.right_angle }
    :asin => number.of_float(x.to_float().atan2(other_side(x)))
    :acos => number.of_float(other_side(x).atan2(x.to_float()))
    :atan => number.of_float(x.to_float().atan())
    :radians => x.times(pi()).divided_by(half_turn_in_degrees)
    :degrees => x.times(half_turn_in_degrees).divided_by(pi())
    :abs => x.abs()
    :floor => x.to_whole(:floor)
    :ceil => x.to_whole(:ceiling)
    :round => x.to_whole(:half_up)
    :min => if x.settled().is_at_most(arguments[1].settled()) { x } else { arguments[1] }
    :max => if x.settled().is_at_most(arguments[1].settled()) { arguments[1] } else { x }
  }
}

fn logarithm(x: Number) -> F64 {
  if x.settled().is_at_most(ratio.whole(0)) { fail Fault.bad_logarithm }

  // Near 1, the figures that matter would be lost in a float, so the 1 is taken off first.
  if x.to_float().is_near(1.0, 0.5) { x.minus(one).to_float().log1p() } else { x.to_float().ln() }
}

fn angle(x: Number) -> F64 {
  radians = x.to_float()
  if radians.abs() > max_angle { fail Fault.out_of_range }
  radians
}

fn sine(x: Number) -> Number { number.of_float(angle(x).sin()).without_noise(x) }

fn cosine(x: Number) -> Number { number.of_float(angle(x).cos()).without_noise(x) }

// The other short side of a right-angled triangle whose hypotenuse is 1.
fn other_side(side: Number) -> F64 {
  square = one.minus(side.times(side))
  if square.settled().is_negative() { fail Fault.not_a_sine }
  square.to_float().sqrt()
}
