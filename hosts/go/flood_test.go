package hotspot

import (
	"fmt"
	"strings"
	"testing"
)

func TestAFloodAgreesWithExactCounts(t *testing.T) {
	const budget = 1024
	f := newFinder(t, Options{Budget: budget, MaxDepth: 3})
	requests := flood(300_000)
	for at := 0; at < len(requests); at += 1000 {
		add(t, f, requests[at:at+1000]...)
		if counters := must(f.Peek(1)).Counters; counters > budget {
			t.Fatalf("%d counters", counters)
		}
	}

	report := must(f.Peek(0.05))
	var paths []string
	for _, spot := range report.Spots {
		paths = append(paths, spot.Path)
	}
	wantEqual(t, paths, []string{"", "/acme/video/launch.mp4", "/acme/video", "/late"})

	totals, own := exactBytes(requests, paths)
	wantEqual(t, report.Total, totals[""])
	for _, spot := range report.Spots {
		wantWithin(t, spot.Path, spot.Total, totals[spot.Path])
		wantWithin(t, spot.Path, spot.Own, own[spot.Path])
	}
	for branch, exact := range totals {
		wantWithin(t, branch, must(f.Bounds(branch)), exact)
	}
}

func TestHostilePathsDoNotMakeMemoryGrow(t *testing.T) {
	const budget, pathBytes = 1024, 512
	f := newFinder(t, Options{Budget: budget, MaxPathBytes: pathBytes})

	// The finder stops if it ever holds more than this, even in the middle of a call.
	f.state.heap.limit = 2 * budget * (pathBytes + 100)
	for i := range 100_000 {
		add(t, f, Request{fmt.Sprintf("/%0480d", i) + strings.Repeat("/x", 40), 1})
		if i%10_000 == 0 {
			add(t, f, Request{strings.Repeat("/", 4<<20), 1}, Request{strings.Repeat("x", 4<<20), 1})
		}
		if i%500 == 0 && i < 50_000 {
			f.state.report_heap.limit = f.state.heap.limit - f.state.heap.size
			must(f.EndInterval(0.000001))
		}
	}
}

func TestTheDeepestTreeIsReported(t *testing.T) {
	f := newFinder(t, Options{MaxDepth: 256})
	for depth := range 257 {
		add(t, f, Request{strings.Repeat("/a", depth), 1})
	}
	wantEqual(t, len(must(f.EndInterval(0.000001)).Spots), 257)
}

func BenchmarkAdd(b *testing.B) {
	const size, batch = 1 << 20, 256
	steady, hostile := make([]Request, size), make([]Request, size/16)
	for i := range steady {
		steady[i] = Request{fmt.Sprintf("/tenant%d/dir%d/file%d.png", i%20, i%7, i%31), 1000}
	}
	for i := range hostile {
		hostile[i] = Request{fmt.Sprintf("/%0480d", i) + strings.Repeat("/x", 15), 1000}
	}
	for name, requests := range map[string][]Request{"steady": steady, "flood": flood(size), "hostile": hostile} {
		b.Run(name, func(b *testing.B) {
			f := newFinder(b, Options{})
			for i := 0; i < b.N; i += batch {
				add(b, f, requests[i%len(requests):][:batch]...)
			}
			b.ReportMetric(float64(bytesHeld(f))/1e6, "MB-held")
		})
	}
}
