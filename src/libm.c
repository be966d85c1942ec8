// The C side of libm.stet.
// cc: -lm
#include <math.h>
#include "stet.h"

static double libm_log1p(double x) { return log1p(x); }

static double libm_expm1(double x) { return expm1(x); }
