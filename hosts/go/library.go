package hotspot

// Links the Stet library, and calls it.

/*
#cgo LDFLAGS: ${SRCDIR}/lib/libhotspot.a
#include "lib/hotspot.h"

// The header makes this type's name a macro too. cgo then finds "inconsistent definitions" between a
// file that names it and one that only passes it on. So other files leave the naming to cBytes.
#undef hotspot_Bytes
*/
import "C"

import (
	"embed"
	"fmt"
	"runtime"
	"unsafe"
)

// Go only knows of the files in lib if they're embedded. So this has `go mod vendor` copy them, and
// Go's cache notice each new build. The linker leaves them out of the program.
//
//go:embed lib
var _ embed.FS

// attempt makes one call into the library, and returns an error if it stopped.
func attempt(try func() C.hotspot_TryStatus) error {
	// The reason that a call stopped is kept by its thread.
	runtime.LockOSThread()
	defer runtime.UnlockOSThread()
	if try() != C.hotspot_RETURNED {
		return fmt.Errorf("%w: %s", ErrStopped, C.GoString(C.hotspot_stopped()))
	}
	return nil
}

// lend lets the library read s in place, until the pinner lets go.
func lend(pinner *runtime.Pinner, s string) C.hotspot_Bytes {
	if s == "" {
		return C.hotspot_Bytes{}
	}
	data := unsafe.StringData(s)
	pinner.Pin(data)
	return cBytes(unsafe.Slice(data, len(s)))
}

// cBytes points the library at some bytes.
func cBytes(bytes []byte) C.hotspot_Bytes {
	return C.hotspot_Bytes{data: (*C.uint8_t)(unsafe.SliceData(bytes)), size: C.size_t(len(bytes))}
}
