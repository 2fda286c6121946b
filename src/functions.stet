// The functions that a formula can call. Angles are in radians.
import ./number { Fault, Number }
import ./ratio { Ratio }
import ./series

// A larger angle has too few figures left to say where in its turn it is.
const max_angle = ratio.power_of_ten(9)

const one = number.exact(ratio.whole(1))
const half_turn = number.approximate(series.pi)
const half_turn_in_degrees = number.exact(ratio.whole(180))

pub table Function | arity: Size {
  sqrt             | 1
  cbrt             | 1
  exp              | 1
  ln               | 1
  log10            | 1
  sin              | 1
  cos              | 1
  tan              | 1
  asin             | 1
  acos             | 1
  atan             | 1
  radians          | 1
  degrees          | 1
  abs              | 1
  floor            | 1
  ceil             | 1
  round            | 1
  min              | 2
  max              | 2
}

pub fn pi() -> Number { half_turn }

pub fn Function.apply(self, arguments: [Number]) -> Number {
  require arguments.size == @arity

  x = arguments[0]
  match self {
    :sqrt => {
      if x.is_negative() { fail Fault.negative_root }
      number.of_function(series.sqrt(x.argument()))
    }
    :cbrt => number.of_function(series.cbrt(x.argument()))
    :exp => number.exp(x.argument())
    :ln => number.of_function(series.ln(logarithm_argument(x)))
    :log10 => number.of_function(series.log10(logarithm_argument(x)))
    :sin => sine(x)
    :cos => cosine(x)
    :tan => sine(x).divided_by(cosine(x)) catch :division_by_zero { fail Fault.right_angle }
    :asin => number.of_function(series.angle_to(other_side(x), x.argument()))
    :acos => number.of_function(series.angle_to(x.argument(), other_side(x)))
    :atan => number.of_function(series.angle_to(ratio.whole(1), x.argument()))
    :radians => x.times(pi()).divided_by(half_turn_in_degrees)
    :degrees => x.times(half_turn_in_degrees).divided_by(pi())
    :abs => x.abs()
    :floor => x.to_whole(:floor)
    :ceil => x.to_whole(:ceiling)
    :round => x.to_whole(:half_up)
    :min => if x.is_at_most(arguments[1]) { x } else { arguments[1] }
    :max => if x.is_at_most(arguments[1]) { arguments[1] } else { x }
  }
}

fn logarithm_argument(x: Number) -> Ratio {
  if x.is_negative() or x.is_zero() { fail Fault.bad_logarithm }

  // A value that's 1 but for noise has a logarithm of zero.
  if x.minus(one).argument().is_zero() { ratio.whole(1) } else { x.argument() }
}

fn angle(x: Number) -> Ratio {
  radians = x.argument()
  if not radians.abs().is_at_most(max_angle) { fail Fault.out_of_range }
  radians
}

fn sine(x: Number) -> Number { number.of_function(series.sin(angle(x))).without_noise(x) }

fn cosine(x: Number) -> Number { number.of_function(series.cos(angle(x))).without_noise(x) }

// The other short side of a right-angled triangle whose hypotenuse is 1.
fn other_side(side: Number) -> Ratio {
  square = one.minus(side.times(side))
  if square.is_negative() { fail Fault.not_a_sine }
  series.sqrt(square.argument())
}
