// A least-squares problem in which each unknown only meets its neighbors. Its matrix is a narrow
// band, so thousands of unknowns are solved for in one pass down and one pass back.

pub type Band {
  diagonal: List<F64>,
  // The entries one and two places to the right of the diagonal.
  near: List<F64>,
  far: List<F64>,
  wanted: List<F64>,
}

pub fn Band.new(size: Size) -> Band {
  zeros = List.filled(size, 0.0)
  Band { diagonal: zeros, near: zeros, far: zeros, wanted: zeros }
}

// Asks that x[i] be close to `target`.
pub fn Band.pull(edit self, i: Int, target: F64, weight: F64) {
  @diagonal[i] += weight
  @wanted[i] += weight * target
}

// Asks that x[i - 1] - 2 * x[i] + x[i + 1] be close to `target`.
pub fn Band.bend(edit self, i: Int, target: F64, weight: F64) {
  @pull(i - 1, target, weight)
  @pull(i + 1, target, weight)
  @diagonal[i] += 4.0 * weight
  @wanted[i] -= 2.0 * weight * target
  @near[i - 1] -= 2.0 * weight
  @near[i] -= 2.0 * weight
  @far[i - 1] += weight
}

pub fn Band.solve(take self) -> List<F64> {
  size = @diagonal.size
  for i in 0..size - 1 {
    factor = @near[i] / @diagonal[i]
    @diagonal[i + 1] -= factor * @near[i]
    @near[i + 1] -= factor * @far[i]
    @wanted[i + 1] -= factor * @wanted[i]
    if i + 2 < size {
      @diagonal[i + 2] -= @far[i] / @diagonal[i] * @far[i]
      @wanted[i + 2] -= @far[i] / @diagonal[i] * @wanted[i]
    }
  }

  // The two extra zeros stand for the neighbors that the last unknowns don't have.
  var x = List.filled(size + 2, 0.0)
  for i in reverse 0..size {
    x[i] = (@wanted[i] - @near[i] * x[i + 1] - @far[i] * x[i + 2]) / @diagonal[i]
  }

  x.truncate(size)
  x
}

test "a constant second difference between two fixed ends gives a parabola" {
  var band = Band(6)
  band.pull(0, 0.0, 1.0)
  band.pull(5, 25.0, 1.0)
  for i in 1..5 { band.bend(i, 2.0, 3.0) }
  for i, x in band.solve() { expect x.is_near(F64(i * i), 1e-9) }
}
