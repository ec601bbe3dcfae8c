package hotspot

/*
#include <stdlib.h>
#include "lib/hotspot.h"

// A parcel has a heap of its own, so that it can be filled while the finder's is in use.
typedef struct {
	hotspot_Heap heap;
	hotspot_Parcel handle;
	hotspot_NothingOrRefusal filled;
} parcel_state;
*/
import "C"

import (
	"slices"
	"sync"
	"unsafe"
)

// A parcel takes no more requests once it has this much text.
const parcelText = 64 << 10

// A parcel holds some requests that are ready to be counted. One goroutine uses it at a time.
type parcel struct {
	state *C.parcel_state
}

// The library is given copies of the paths, since pinning each one takes far longer.
type packing struct {
	text     []byte
	requests []C.hotspot_PackedRequest
}

var packings = sync.Pool{New: func() any {
	return &packing{requests: make([]C.hotspot_PackedRequest, C.hotspot_parcel_size)}
}}

// newParcel returns an empty parcel for a finder that nothing else is using.
func newParcel(finder *C.hotspot_Finder) (*parcel, error) {
	state := (*C.parcel_state)(C.malloc(C.sizeof_parcel_state))
	*state = C.parcel_state{}
	return &parcel{state: state}, attempt(func() C.hotspot_TryStatus {
		return C.hotspot_try_Finder_new_parcel(&state.heap, finder, &state.handle)
	})
}

// fill replaces the contents with the first requests of a batch whose byte counts have been checked,
// and returns the rest.
func (p *parcel) fill(batch []Request, maxPathBytes int) ([]Request, error) {
	packed := packings.Get().(*packing)
	defer packings.Put(packed)

	count := min(len(batch), len(packed.requests))
	requests := packed.requests[:count]
	text, used := packed.text, 0
	for i, request := range batch[:count] {
		if used >= parcelText {
			requests = requests[:i]
			break
		}
		path := request.Path
		if len(path) > maxPathBytes {
			path = path[:maxPathBytes+1]
		}
		if used+len(path)+C.hotspot_spare_text > len(text) {
			text = slices.Grow(text[:used], len(path)+C.hotspot_spare_text)
			text = text[:cap(text)]
		}
		copy(text[used:], path)
		used += len(path)
		requests[i] = C.hotspot_PackedRequest{path_size: C.int64_t(len(path)), bytes: C.int64_t(request.Bytes)}
	}
	packed.text = text

	return batch[len(requests):], attempt(func() C.hotspot_TryStatus {
		return C.hotspot_try_Parcel_fill(&p.state.heap, &p.state.handle,
			C.hotspot_Bytes{data: (*C.uint8_t)(unsafe.SliceData(text)), size: C.size_t(len(text))},
			C.hotspot_PackedRequestSlice{data: unsafe.SliceData(requests), size: C.size_t(len(requests))},
			&p.state.filled)
	})
}

func (p *parcel) close() {
	C.hotspot_free_heap(&p.state.heap)
	C.free(unsafe.Pointer(p.state))
}
