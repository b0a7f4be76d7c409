// Complex numbers, with as much arithmetic as amplitudes need.

pub data Complex { re: F64, im: F64 = 0.0 }
pub Complex is vector

pub const zero = Complex { re: 0.0 }
pub const one = Complex { re: 1.0 }

// Returns e^(i * angle). A client may send any finite angle, and plain `cos` is NaN beyond 2^53.
pub fn unit(angle: F64) -> Complex {
  Complex { re: angle.cos_full_range(), im: angle.sin_full_range() }
}

pub fn Complex.times(self, other: Complex) -> Complex {
  Complex { re: @re * other.re - @im * other.im, im: @re * other.im + @im * other.re }
}

pub fn Complex.conjugate(self) -> Complex { Complex { re: @re, im: -@im } }

// For an amplitude, this is the chance of its outcome.
pub fn Complex.squared_length(self) -> F64 { @re * @re + @im * @im }

expect Complex { re: 1.0, im: 2.0 } * Complex { re: 3.0, im: 4.0 } == Complex { re: -5.0, im: 10.0 }
expect Complex { re: 3.0, im: -4.0 }.squared_length() == 25.0
