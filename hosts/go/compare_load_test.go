package hotspot

import (
	"fmt"
	"math/rand"
	"slices"
	"strings"
	"sync/atomic"
	"testing"
)

// hasWholeBatches reports whether an answer, at a share of 0.01 and a scale of 1, is right for batches
// that each have 7 bytes for /x and 7 for /y.
func hasWholeBatches(got answer) bool {
	now, before := got.Total/2, got.BaselineTotal/2
	var spots []Spot
	if now > 0 {
		spots = []Spot{exactSpot("/x", now, now), exactSpot("/y", now, now)}
	}

	var surges []Surge
	if growth := now - before; got.HasBaseline && growth >= got.Threshold {
		surges = []Surge{exactSurge("/x", now, before, growth, growth), exactSurge("/y", now, before, growth, growth)}
	} else if got.HasBaseline && 2*growth >= got.Threshold {
		surges = []Surge{exactSurge("", 2*now, 2*before, 2*growth, 2*growth)}
	}
	return got.Total%14 == 0 && got.BaselineTotal%14 == 0 && slices.Equal(got.Spots, spots) && slices.Equal(got.Surges, surges)
}

func TestTheRootIsTheOneSurgeIfNeitherChildGrewEnough(t *testing.T) {
	f := withBaseline(t, Options{}, Request{"/x", 2849}, Request{"/y", 2849})
	add(t, f, Request{"/x", 2905}, Request{"/y", 2905})
	got := mustCompare(f.PeekAndCompare(0.01, 1))
	wantEqual(t, got.Threshold, 59)
	wantEqual(t, got.Surges, []Surge{exactSurge("", 5810, 5698, 112, 112)})
	wantEqual(t, hasWholeBatches(got), true)
}

// A race seldom gives two totals that are close, so this tries the check on all that are.
func TestWholeBatchesAreToldFromSplitOnes(t *testing.T) {
	f := newFinder(t, Options{KeepBaseline: true})
	end := func(batches int64, halves []Request) answer {
		add(t, f, append([]Request{{"/x", 7 * batches}, {"/y", 7 * batches}}, halves...)...)
		return mustCompare(f.EndAndCompare(0.01, 1, Replace))
	}
	wantEqual(t, hasWholeBatches(end(5, nil)), true)

	for _, before := range []int64{0, 1, 49, 50, 99, 100, 407, 1800} {
		for now := max(0, before-2); now <= before+before/40+2; now++ {
			for _, halves := range [][]Request{nil, {{"/x", 7}}, {{"/y", 7}}, {{"/x", 7}, {"/x", 7}}} {
				end(before, nil)
				if got := end(now, halves); hasWholeBatches(got) != (halves == nil) {
					t.Errorf("%d batches, and then %d and %v, were misjudged: %+v", before, now, halves, got)
				}
			}

			end(before, []Request{{"/x", 7}})
			if got := end(now, nil); hasWholeBatches(got) {
				t.Errorf("%d batches and a half, and then %d, were misjudged: %+v", before, now, got)
			}
		}
	}
}

// Each batch has 7 bytes for /x, which come first, and 7 for /y, which come last. The sizes are of
// batches that are counted at once, that are queued, and that need several parcels.
func TestRacingBatchesLandWholeInOneBaseline(t *testing.T) {
	const workers, batches = 6, 300
	f := newFinder(t, Options{KeepBaseline: true})
	var finished atomic.Int64
	var total int64
	wantXLikeY := func(got answer) {
		if !hasWholeBatches(got) {
			t.Errorf("a batch was split: %+v", got)
		}
	}

	together(workers+1, func(worker int) {
		if worker < workers {
			batch := make([]Request, []int{2, 100, 1200}[worker%3])
			batch[0], batch[len(batch)-1] = Request{"/x", 7}, Request{"/y", 7}
			for i := range batches {
				add(t, f, batch...)
				if i%50 == 0 {
					wantXLikeY(mustCompare(f.PeekAndCompare(0.01, 1)))
				}
			}
			finished.Add(1)
			return
		}

		var previous answer
		for isFirst, isLast := true, false; !isLast; isFirst = false {
			isLast = finished.Load() == workers
			got := mustCompare(f.EndAndCompare(0.01, 1, Replace))
			wantEqual(t, got.HasBaseline, !isFirst)
			wantEqual(t, got.BaselineTotal, previous.Total)
			wantXLikeY(got)
			total, previous = total+got.Total, got
		}
	})
	wantEqual(t, total, workers*batches*14)
}

// exactBytes returns each branch's true bytes, and those that aren't under a more specific surge.
func exactBytes(requests []Request, surges []Surge) (all, own map[string]int64) {
	all, own = map[string]int64{}, map[string]int64{}
	isListed := map[string]bool{}
	for _, surge := range surges {
		isListed[surge.Path] = true
	}
	for _, request := range requests {
		isAssigned := false
		for _, branch := range ancestry(request.Path) {
			all[branch] += request.Bytes
			if !isAssigned {
				own[branch] += request.Bytes
			}
			isAssigned = isAssigned || isListed[branch]
		}
	}
	return all, own
}

// The ticket's story: a small tenant gains 3% of the traffic, in paths that never come again.
func TestAJumpInAFloodAgreesWithExactCounts(t *testing.T) {
	requests := gatewayTraffic(60_000)
	normal, now := requests[:30_000], requests[30_000:]
	for i := range 900 {
		now = append(now, Request{fmt.Sprintf("/tenant-1500/%x", i), 20_000})
	}
	rand.New(rand.NewSource(1)).Shuffle(len(now), func(i, j int) { now[i], now[j] = now[j], now[i] })
	f := withBaseline(t, Options{Budget: 8192}, normal...)
	add(t, f, now...)

	got := mustCompare(f.PeekAndCompare(0.02, 1))
	if len(got.Surges) != 1 || got.Surges[0].Path != "/tenant-1500" || got.Doubt == 0 {
		t.Fatalf("got %+v", got.Comparison)
	}

	surges := mustCompare(f.PeekAndCompare(0.000001, 1)).Surges
	wantEqual(t, len(surges) > 20, true)
	allNow, ownNow := exactBytes(now, surges)
	allBefore, ownBefore := exactBytes(normal, surges)
	for _, surge := range surges {
		path := surge.Path
		wantWithin(t, path, surge.Now, allNow[path])
		wantWithin(t, path, surge.Baseline, allBefore[path])
		wantWithin(t, path, surge.Growth, allNow[path]-allBefore[path])
		wantWithin(t, path, surge.OwnGrowth, ownNow[path]-ownBefore[path])
	}
}

// Both intervals fill their halves with long paths, which are all surges.
func TestABaselineFitsInTheSameMemory(t *testing.T) {
	const budget, pathBytes = 4096, 512
	f := withBaseline(t, Options{Budget: budget})
	batch := make([]Request, budget/2-1)
	for wave := range 16 {
		for i := range batch {
			batch[i] = Request{pathOf(32*(wave+1), wave<<16+i), 1}
		}
		add(t, f, batch...)
		got := mustCompare(f.EndAndCompare(0.000001, 0.000001, []Choice{Replace, ReplaceIfQuiet, Replace}[wave%3]))
		wantEqual(t, len(got.Surges), len(batch))
		wantEqual(t, got.Counters+got.BaselineCounters <= budget, true)
		wantToHoldAtMost(t, f, promisedBytes(budget, pathBytes))
	}
}

func TestTheDeepestTreeIsCompared(t *testing.T) {
	f := withBaseline(t, Options{MaxDepth: 256})
	for depth := range 258 {
		add(t, f, Request{strings.Repeat("/a", depth), 1})
	}
	wantEqual(t, len(mustCompare(f.EndAndCompare(0.000001, 1, Keep)).Surges), 257)
}

func TestRunningOutOfMemoryInAComparisonStopsTheFinder(t *testing.T) {
	f := withBaseline(t, Options{MaxPathBytes: 1 << 30})
	add(t, f, Request{strings.Repeat("x", 2<<20), 1})
	f.state.report_heap.limit = 1 << 20
	wantError(t, errorOf(f.EndAndCompare(1, 1, Keep)), ErrStopped, "Memory")
	wantError(t, f.Add([]Request{{"/a", 1}}), ErrStopped, "Memory")
}
