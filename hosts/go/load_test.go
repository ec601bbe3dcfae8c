package hotspot

import (
	"fmt"
	"math"
	"math/rand"
	"testing"
)

// gatewayTraffic returns what a busy gateway serves. A few of its 2,000 tenants get most of the
// requests. Two thirds are for files, which have a like skew, and the rest have an id in the middle
// that never comes again.
func gatewayTraffic(size int) []Request {
	random := rand.New(rand.NewSource(1))
	tenants := rand.NewZipf(random, 1.1, 1, 2000-1)
	files := rand.NewZipf(random, 1.1, 1, 100_000-1)
	areas := []string{"static", "assets", "media"}
	kinds := []string{"images", "video", "scripts", "styles", "docs"}
	resources := []string{"users", "orders", "carts", "jobs"}
	actions := []string{"items", "status", "events"}

	requests := make([]Request, size)
	for i := range requests {
		var path string
		if random.Intn(3) > 0 {
			file := files.Uint64()
			folder := file * 7919 % 150
			path = fmt.Sprintf("/tenant-%04d/%s/%s/set%d/f%05d.png",
				tenants.Uint64(), areas[folder%3], kinds[folder/3%5], folder/15, file)
		} else {
			path = fmt.Sprintf("/tenant-%04d/api/v2/%s/%016x/%s",
				tenants.Uint64(), resources[random.Intn(4)], random.Uint64(), actions[random.Intn(3)])
		}
		requests[i] = Request{path, 200 + int64(min(400_000, math.Exp(9.2+1.2*random.NormFloat64())))}
	}
	return requests
}

// addAll shares out the requests among some goroutines, which add them in batches.
func addAll(t testing.TB, f *Finder, requests []Request, batch, goroutines int) {
	together(goroutines, func(worker int) {
		for at := worker * batch; at < len(requests); at += goroutines * batch {
			add(t, f, requests[at:min(at+batch, len(requests))]...)
		}
	})
}

// BenchmarkGateway pushes 20 million requests, in ten intervals. An interval starts from nothing, so
// each can have the same ones.
func BenchmarkGateway(b *testing.B) {
	const intervals = 10
	requests := gatewayTraffic(2_000_000)
	for _, load := range []struct{ batch, goroutines int }{{512, 1}, {512, 4}, {1, 1}, {16, 4}, {100_000, 1}} {
		b.Run(fmt.Sprintf("batch=%d/goroutines=%d", load.batch, load.goroutines), func(b *testing.B) {
			f := newFinder(b, Options{})
			held := 0
			for range b.N * intervals {
				addAll(b, f, requests, load.batch, load.goroutines)
				held = max(held, bytesHeld(f))
				must(f.EndInterval(0.01))
			}
			b.ReportMetric(float64(b.Elapsed())/float64(b.N*intervals*len(requests)), "ns/request")
			b.ReportMetric(float64(held)/1e6, "MB-held")
		})
	}
}

// bytesHeld returns the memory that the library has for a finder. No call of Add may be running.
func bytesHeld(f *Finder) int {
	held := 0
	eachParcel(f, func(p *parcel) { held += int(p.state.heap.size) })
	return held + int(f.state.heap.size)
}
