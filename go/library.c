// cgo only compiles the C files that are directly in the package.
#include "lib/undrift_rt.c"
#include "lib/undrift_try.c"
