// cgo only compiles the C files in the package's own folder.
#include "lib/hotspot_rt.c"
#include "lib/hotspot_try.c"
