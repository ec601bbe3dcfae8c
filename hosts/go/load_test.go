package hotspot

import (
	"fmt"
	"testing"
)

// BenchmarkGateway pushes 20 million requests, in ten intervals. An interval starts from nothing, so
// each can have the same ones.
func BenchmarkGateway(b *testing.B) {
	const intervals = 10
	requests := gatewayTraffic(2_000_000)
	for _, load := range []struct{ batch, goroutines int }{{512, 1}, {512, 4}, {1, 1}, {16, 4}, {100_000, 1}} {
		b.Run(fmt.Sprintf("batch=%d/goroutines=%d", load.batch, load.goroutines), func(b *testing.B) {
			f := newFinder(b, Options{})
			held := 0
			for range b.N * intervals {
				addAll(b, f, requests, load.batch, load.goroutines)
				held = max(held, bytesHeld(f))
				must(f.EndInterval(0.01))
			}
			b.ReportMetric(float64(b.Elapsed())/float64(b.N*intervals*len(requests)), "ns/request")
			b.ReportMetric(float64(held)/1e6, "MB-held")
		})
	}
}

// bytesHeld returns the memory that the library has for a finder. No call of Add may be running.
func bytesHeld(f *Finder) int {
	held := 0
	eachParcel(f, func(p *parcel) { held += int(p.state.heap.size) })
	return held + int(f.state.heap.size)
}
