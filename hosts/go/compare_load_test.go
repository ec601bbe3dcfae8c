package hotspot

import (
	"fmt"
	"math/rand"
	"strings"
	"testing"
)

// The ticket's story: a small tenant gains 3% of the traffic, in paths that never come again.
func TestAJumpInAFloodAgreesWithExactCounts(t *testing.T) {
	requests := gatewayTraffic(60_000)
	normal, now := requests[:30_000], requests[30_000:]
	for i := range 900 {
		now = append(now, Request{fmt.Sprintf("/tenant-1500/%x", i), 20_000})
	}
	rand.New(rand.NewSource(1)).Shuffle(len(now), func(i, j int) { now[i], now[j] = now[j], now[i] })
	f := withBaseline(t, Options{Budget: 8192}, normal...)
	add(t, f, now...)

	got := mustCompare(f.PeekAndCompare(0.02, 1))
	if len(got.Surges) != 1 || got.Surges[0].Path != "/tenant-1500" || got.Doubt == 0 {
		t.Fatalf("got %+v", got.Comparison)
	}

	surges := mustCompare(f.PeekAndCompare(0.000001, 1)).Surges
	wantEqual(t, len(surges) > 20, true)
	var paths []string
	for _, surge := range surges {
		paths = append(paths, surge.Path)
	}
	allNow, ownNow := exactBytes(now, paths)
	allBefore, ownBefore := exactBytes(normal, paths)
	for _, surge := range surges {
		path := surge.Path
		wantWithin(t, path, surge.Now, allNow[path])
		wantWithin(t, path, surge.Baseline, allBefore[path])
		wantWithin(t, path, surge.Growth, allNow[path]-allBefore[path])
		wantWithin(t, path, surge.OwnGrowth, ownNow[path]-ownBefore[path])
	}
}

// Both intervals fill their halves with long paths, which are all surges.
func TestABaselineFitsInTheSameMemory(t *testing.T) {
	const budget, pathBytes = 4096, 512
	f := withBaseline(t, Options{Budget: budget})
	batch := make([]Request, budget/2-1)
	for wave := range 16 {
		for i := range batch {
			batch[i] = Request{pathOf(32*(wave+1), wave<<16+i), 1}
		}
		add(t, f, batch...)
		got := mustCompare(f.EndAndCompare(0.000001, 0.000001, []Choice{Replace, ReplaceIfQuiet, Replace}[wave%3]))
		wantEqual(t, len(got.Surges), len(batch))
		wantEqual(t, got.Counters+got.BaselineCounters <= budget, true)
		wantToHoldAtMost(t, f, promisedBytes(budget, pathBytes))
	}
}

func TestTheDeepestTreeIsCompared(t *testing.T) {
	f := withBaseline(t, Options{MaxDepth: 256})
	for depth := range 258 {
		add(t, f, Request{strings.Repeat("/a", depth), 1})
	}
	wantEqual(t, len(mustCompare(f.EndAndCompare(0.000001, 1, Keep)).Surges), 257)
}

func TestRunningOutOfMemoryInAComparisonStopsTheFinder(t *testing.T) {
	f := withBaseline(t, Options{MaxPathBytes: 1 << 30})
	add(t, f, Request{strings.Repeat("x", 2<<20), 1})
	f.state.report_heap.limit = 1 << 20
	wantError(t, errorOf(f.EndAndCompare(1, 1, Keep)), ErrStopped, "Memory")
	wantError(t, f.Add([]Request{{"/a", 1}}), ErrStopped, "Memory")
}
