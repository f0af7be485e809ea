// The C side of libm.stet.
// cc: -lm
#include <math.h>
#include "stet.h"

static F64List apply(double function(double), F64Slice numbers) {
  F64List results = {stet_allocate(numbers.size * sizeof(double)), numbers.size};
  for (size_t i = 0; i < numbers.size; i++) results.data[i] = function(numbers.data[i]);
  return results;
}

// lgamma also sets the global signgam, which threads would share, but nothing here reads it.
static F64List libm_lgamma(F64Slice numbers) { return apply(lgamma, numbers); }

static F64List libm_exp(F64Slice numbers) { return apply(exp, numbers); }
