// The GNU C library's lgamma and exp. libm.c answers the port from a sandboxed process, so each
// operation takes a list, to share the cost of the call.

pub port Libm {
  // Returns the natural logarithm of the gamma function at each number.
  lgamma(numbers: [F64]) readonly -> List<F64>
    guarded claim result.size == numbers.size

  // Returns e to the power of each number.
  exp(numbers: [F64]) readonly -> List<F64>
    guarded claim result.size == numbers.size
}
