package hotspot

import (
	"fmt"
	"math/rand"
	"strings"
	"testing"
)

func TestAFloodAgreesWithExactCounts(t *testing.T) {
	const budget = 1024
	f := newFinder(t, Options{Budget: budget, MaxDepth: 3})
	requests := flood(300_000)
	for at := 0; at < len(requests); at += 1000 {
		add(t, f, requests[at:at+1000]...)
		if counters := must(f.Peek(1)).Counters; counters > budget {
			t.Fatalf("%d counters", counters)
		}
	}

	report := must(f.Peek(0.05))
	var paths []string
	for _, spot := range report.Spots {
		paths = append(paths, spot.Path)
	}
	wantEqual(t, paths, []string{"", "/acme/video/launch.mp4", "/acme/video", "/late"})

	totals, own := exactBytes(requests, paths)
	wantEqual(t, report.Total, totals[""])
	for _, spot := range report.Spots {
		wantWithin(t, spot.Path, spot.Total, totals[spot.Path])
		wantWithin(t, spot.Path, spot.Own, own[spot.Path])
	}
	for branch, exact := range totals {
		wantWithin(t, branch, must(f.Bounds(branch)), exact)
	}
}

// A small tenant gains 3% of the traffic, in paths that never come again.
func TestAJumpInAFloodAgreesWithExactCounts(t *testing.T) {
	requests := gatewayTraffic(60_000)
	normal, now := requests[:30_000], requests[30_000:]
	for i := range 900 {
		now = append(now, Request{fmt.Sprintf("/tenant-1500/%x", i), 20_000})
	}
	rand.New(rand.NewSource(1)).Shuffle(len(now), func(i, j int) { now[i], now[j] = now[j], now[i] })
	f := withBaseline(t, Options{Budget: 8192}, normal...)
	add(t, f, now...)

	got := mustCompare(f.PeekAndCompare(0.02, 1))
	if len(got.Surges) != 1 || got.Surges[0].Path != "/tenant-1500" || got.Doubt == 0 {
		t.Fatalf("got %+v", got.Comparison)
	}

	surges := mustCompare(f.PeekAndCompare(0.000001, 1)).Surges
	wantEqual(t, len(surges) > 20, true)
	var paths []string
	for _, surge := range surges {
		paths = append(paths, surge.Path)
	}
	allNow, ownNow := exactBytes(now, paths)
	allBefore, ownBefore := exactBytes(normal, paths)
	for _, surge := range surges {
		path := surge.Path
		wantWithin(t, path, surge.Now, allNow[path])
		wantWithin(t, path, surge.Baseline, allBefore[path])
		wantWithin(t, path, surge.Growth, allNow[path]-allBefore[path])
		wantWithin(t, path, surge.OwnGrowth, ownNow[path]-ownBefore[path])
	}
}

func TestTheDeepestTreeIsReported(t *testing.T) {
	f := newFinder(t, Options{MaxDepth: 256})
	for depth := range 257 {
		add(t, f, Request{strings.Repeat("/a", depth), 1})
	}
	wantEqual(t, len(must(f.EndInterval(0.000001)).Spots), 257)
}

func TestTheDeepestTreeIsCompared(t *testing.T) {
	f := withBaseline(t, Options{MaxDepth: 256})
	for depth := range 258 {
		add(t, f, Request{strings.Repeat("/a", depth), 1})
	}
	wantEqual(t, len(mustCompare(f.EndAndCompare(0.000001, 1, Keep)).Surges), 257)
}
