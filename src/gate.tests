fn product(a: Matrix, b: Matrix) -> Matrix { [row_times(a[0], b), row_times(a[1], b)] }

fn row_times(row: [Complex; 2], b: Matrix) -> [Complex; 2] {
  [row[0] * b[0][0] + row[1] * b[1][0], row[0] * b[0][1] + row[1] * b[1][1]]
}

fn scaled(a: Matrix, factor: Complex) -> Matrix { product(a, diagonal(factor, factor)) }

fn is_close(a: Matrix, b: Matrix) -> Bool {
  [(0, 0), (0, 1), (1, 0), (1, 1)].all(((r, c)) => (a[r][c] - b[r][c]).squared_length() < 1e-24)
}

test "the fixed gates obey the textbook identities" {
  [x, y, z, h, s, t] = Fixed.all.map(gate => gate.matrix()) else panic("there are six")
  expect is_close(product(x, y), scaled(z, i))
  expect is_close(product(h, product(z, h)), x)
  expect is_close(product(t, t), s)
  expect is_close(product(s, s), z)
  expect is_close(product(h, h), diagonal(one, one))
}

test "a rotation is cos(a/2) - i sin(a/2) times its axis" (tenths: i16) {
  angle = F64(tenths) / 10.0
  (rotation, axis) = each((Rotation.rx, Fixed.x), (Rotation.ry, Fixed.y), (Rotation.rz, Fixed.z))
  var expected = scaled(axis.matrix(), -i * (angle / 2.0).sin())
  for k in 0..2 { expected[k][k] = expected[k][k] + one * (angle / 2.0).cos() }
  expect is_close(rotation.matrix(angle), expected)
}

expect is_close(Rotation.phase.matrix(pi / 2.0), Fixed.s.matrix())

test "a rotation by any finite angle is unitary" (angle: F64) {
  if angle.is_finite() { expect is_unitary(each(Rotation.all).matrix(angle)) }
}

// The cosines and sines are from C's math library.
test "a huge angle turns as far as it says" {
  (angle, re, im) = each(
    (1e16, -0.6261681981330862, 0.7796880066069788),
    (5e18, 0.5590594022325723, -0.8291276046395747),
    (-1e300, -0.5753861119575491, 0.8178819121159085),
  )

  expect is_close(Rotation.phase.matrix(angle), diagonal(one, Complex { re, im }))
  expect is_close(Rotation.ry.matrix(2.0 * angle), [[one * re, -one * im], [one * im, one * re]])
}

expect not is_unitary(diagonal(one, one * 1.000001))
expect not is_unitary(diagonal(one, one * F64.nan()))
expect not is_unitary([[one, one], [zero, zero]])
