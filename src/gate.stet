// The gates, and the matrix of each. Angles are in radians.
import math { pi }
import uuid { Uuid }
import ./complex { Complex, one, unit, zero }

// Its rows, for the outcomes 0 and 1.
pub type Matrix = [[Complex; 2]; 2]

// Applies `matrix` to `target`, in the part of the state where every control is 1.
pub data Gate { matrix: Matrix, target: Uuid, controls: List<Uuid> = [] }
  where not controls.has(target) and is_unitary(matrix)

// Whether the matrix keeps the total chance of any state, apart from rounding. It does if its
// columns have length 1 and are at right angles. A matrix with a NaN doesn't.
fn is_unitary(matrix: Matrix) -> Bool {
  [[a, b], [c, d]] = matrix
  (a.squared_length() + c.squared_length() - 1.0).abs() <= 1e-14
    and (b.squared_length() + d.squared_length() - 1.0).abs() <= 1e-14
    and (a.conjugate() * b + c.conjugate() * d).squared_length() <= 1e-28
}

pub type Fixed = x | y | z | h | s | t
pub type Rotation = rx | ry | rz | phase

const i = Complex { re: 0.0, im: 1.0 }

pub fn Fixed.matrix(self) -> Matrix {
  match self {
    :x => [[zero, one], [one, zero]]
    :y => [[zero, -i], [i, zero]]
    :z => diagonal(one, -one)
    :h => {
      half = one * F64(0.5).sqrt()
      [[half, half], [half, -half]]
    }
    :s => diagonal(one, i)
    :t => diagonal(one, unit(pi / 4.0))
  }
}

pub fn Rotation.matrix(self, angle: F64) -> Matrix {
  Complex { re: cos, im: sin } = unit(angle / 2.0)
  match self {
    :rx => [[one * cos, -i * sin], [-i * sin, one * cos]]
    :ry => [[one * cos, -one * sin], [one * sin, one * cos]]
    :rz => diagonal(unit(-angle / 2.0), unit(angle / 2.0))
    :phase => diagonal(one, unit(angle))
  }
}

fn diagonal(top: Complex, bottom: Complex) -> Matrix { [[top, zero], [zero, bottom]] }

pub fn Gate.qubits(self) -> List<Uuid> { @controls + [@target] }
