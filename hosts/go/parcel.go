package hotspot

/*
#include <stdlib.h>
#include "lib/hotspot.h"

// A parcel has a heap of its own, so that it can be filled while the finder's is in use.
typedef struct {
	hotspot_Heap heap;
	hotspot_Parcel handle;
	hotspot_NothingOrRefusal filled;
} parcel_state;
*/
import "C"

import (
	"slices"
	"sync"
	"unsafe"
)

const (
	// A parcel takes no more requests once it has this much text.
	parcelText = 64 << 10

	// A usual path is one that two moves of a fixed size can copy, which is quicker than a call of copy.
	// One move takes its start and the other its end. They'd read outside a shorter path, and miss the
	// middle of a longer one.
	moveSize      = 32
	shortestUsual = moveSize
	longestUsual  = 2 * moveSize

	// This much room takes any usual path, and the spare bytes that the library likes to have after the
	// last one. Its slash is the first of those.
	usualRoom = longestUsual + C.hotspot_spare_text
)

// A parcel holds some requests that are ready to be counted. One goroutine uses it at a time.
type parcel struct {
	state *C.parcel_state
}

// The library is given copies of the paths, since pinning each one takes far longer.
type packing struct {
	text     []byte
	requests []C.hotspot_PackedRequest
}

var packings = sync.Pool{New: func() any {
	return &packing{requests: make([]C.hotspot_PackedRequest, C.hotspot_parcel_size)}
}}

// pack takes the first requests of a batch, and returns how many.
func (p *packing) pack(batch []Request, maxPathBytes int) int {
	batch = batch[:min(len(batch), len(p.requests))]
	used := 0
	for i := 0; ; i++ {
		i, used = p.packUsual(batch, i, used, min(maxPathBytes, longestUsual))
		if i == len(batch) || used >= parcelText {
			return i
		}

		// One byte past the limit is enough to tell where a long path goes out of reach.
		path := batch[i].Path
		if len(path) > maxPathBytes {
			path = path[:maxPathBytes+1]
		}
		p.text = slices.Grow(append(append(p.text[:used], path...), '/'), usualRoom)
		p.text = p.text[:cap(p.text)]
		p.requests[i] = C.hotspot_PackedRequest{path_size: C.int64_t(len(path)), bytes: C.int64_t(batch[i].Bytes)}
		used += len(path) + 1
	}
}

// packUsual goes on from request i for as long as it can without a call, which takes usual paths of at
// most longest bytes, and room for them. It returns the next i, and how much of the text is then used.
func (p *packing) packUsual(batch []Request, i, used, longest int) (int, int) {
	text, requests := p.text, p.requests[:len(batch)]
	for ; uint(i) < uint(len(batch)); i++ {
		size := len(batch[i].Path)
		if size < shortestUsual || size > longest || used+usualRoom > len(text) {
			break
		}

		// These two halves may overlap.
		from, to := unsafe.Pointer(unsafe.StringData(batch[i].Path)), unsafe.Pointer(&text[used])
		move(to, from)
		move(unsafe.Add(to, size-moveSize), unsafe.Add(from, size-moveSize))
		*(*byte)(unsafe.Add(to, size)) = '/'
		requests[i] = C.hotspot_PackedRequest{path_size: C.int64_t(size), bytes: C.int64_t(batch[i].Bytes)}
		used += size + 1
	}
	return i, used
}

// move copies moveSize bytes. It takes two steps, since Go calls memmove for a larger array that may
// overlap its source.
func move(to, from unsafe.Pointer) {
	const step = moveSize / 2
	*(*[step]byte)(to) = *(*[step]byte)(from)
	*(*[step]byte)(unsafe.Add(to, step)) = *(*[step]byte)(unsafe.Add(from, step))
}

// newParcel returns an empty parcel for a finder that nothing else is using.
func newParcel(finder *C.hotspot_Finder) (*parcel, error) {
	state := (*C.parcel_state)(C.malloc(C.sizeof_parcel_state))
	*state = C.parcel_state{}
	return &parcel{state: state}, attempt(func() C.hotspot_TryStatus {
		return C.hotspot_try_Finder_new_parcel(&state.heap, finder, &state.handle)
	})
}

// fill replaces the contents with the first requests of a batch whose byte counts have been checked,
// and returns the rest.
func (p *parcel) fill(batch []Request, maxPathBytes int) ([]Request, error) {
	packed := packings.Get().(*packing)
	defer packings.Put(packed)

	count := packed.pack(batch, maxPathBytes)
	text := cBytes(packed.text)
	requests := C.hotspot_PackedRequestSlice{data: unsafe.SliceData(packed.requests), size: C.size_t(count)}
	err := attempt(func() C.hotspot_TryStatus {
		return C.hotspot_try_Parcel_fill(&p.state.heap, &p.state.handle, text, requests, &p.state.filled)
	})
	if err == nil && p.state.filled.kind != C.hotspot_NothingOrRefusal_ok {
		err = errRefusedLate
	}
	return batch[count:], err
}

func (p *parcel) close() {
	C.hotspot_free_heap(&p.state.heap)
	C.free(unsafe.Pointer(p.state))
}
