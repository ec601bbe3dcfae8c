package hotspot

import (
	"fmt"
	"strings"
	"testing"
)

// BenchmarkGateway pushes 20 million requests, in ten intervals. An interval starts from nothing, so
// each can have the same ones.
func BenchmarkGateway(b *testing.B) {
	const intervals = 10
	requests := gatewayTraffic(2_000_000)
	for _, load := range []struct{ batch, goroutines int }{{512, 1}, {512, 4}, {1, 1}, {16, 4}, {100_000, 1}} {
		b.Run(fmt.Sprintf("batch=%d/goroutines=%d", load.batch, load.goroutines), func(b *testing.B) {
			f := newFinder(b, Options{})
			held := 0
			for range b.N * intervals {
				addAll(b, f, requests, load.batch, load.goroutines)
				held = max(held, bytesHeld(f))
				must(f.EndInterval(0.01))
			}
			b.ReportMetric(float64(b.Elapsed())/float64(b.N*intervals*len(requests)), "ns/request")
			b.ReportMetric(float64(held)/1e6, "MB-held")
		})
	}
}

// bytesHeld returns the memory that the library has for a finder. No call of Add may be running.
func bytesHeld(f *Finder) int {
	held := 0
	eachParcel(f, func(p *parcel) { held += int(p.state.heap.size) })
	return held + int(f.state.heap.size)
}

func BenchmarkAdd(b *testing.B) {
	const size, batch = 1 << 20, 256
	steady, hostile := make([]Request, size), make([]Request, size/16)
	for i := range steady {
		steady[i] = Request{fmt.Sprintf("/tenant%d/dir%d/file%d.png", i%20, i%7, i%31), 1000}
	}
	for i := range hostile {
		hostile[i] = Request{fmt.Sprintf("/%0480d", i) + strings.Repeat("/x", 15), 1000}
	}
	for name, requests := range map[string][]Request{"steady": steady, "flood": flood(size), "hostile": hostile} {
		b.Run(name, func(b *testing.B) {
			f := newFinder(b, Options{})
			for i := 0; i < b.N; i += batch {
				add(b, f, requests[i%len(requests):][:batch]...)
			}
			b.ReportMetric(float64(bytesHeld(f))/1e6, "MB-held")
		})
	}
}
