package hotspot

// Tests in which batches race against the ends of intervals.

import (
	"fmt"
	"math/rand"
	"runtime"
	"slices"
	"sync/atomic"
	"testing"
)

// race runs work in each of some adders, while each of some enders calls end over and over. Once they've
// all finished it calls end again, so that every batch is in an interval that has ended.
func race(adders, enders int, work func(adder int), end func()) {
	var finished atomic.Int64
	together(adders+enders, func(worker int) {
		if worker < adders {
			work(worker)
			finished.Add(1)
			return
		}
		for finished.Load() < int64(adders) {
			end()
		}
	})
	end()
}

// mixedSize returns the size of an adder's batch number i, which is from 1 to 2,000.
func mixedSize(random *rand.Rand, i int) int {
	return []int{1, 1 + random.Intn(100), 1 + random.Intn(2000), 2000}[i%4]
}

func TestEachBatchLandsWholeInOneInterval(t *testing.T) {
	const adders, enders, batches = 8, 2, 2000
	f := newFinder(t, Options{Budget: 64})
	var total atomic.Int64
	race(adders, enders, func(adder int) {
		for i := range batches {
			add(t, f, Request{"/hot", 999}, Request{fmt.Sprintf("/%d/%d", adder, i), 1})
			must(f.Bounds("/hot"))
		}
	}, func() {
		report := must(f.EndInterval(0.5))
		total.Add(report.Total)
		if report.Total%1000 != 0 || report.Total > 0 && report.Spots[0].Total.Lower != report.Total/1000*999 {
			t.Errorf("a batch was split: %+v", report)
		}
	})
	wantEqual(t, total.Load(), adders*batches*1000)
}

// The sizes are of batches that are counted at once, that are queued, and that need more parcels
// than there are. An ender would keep the queue short, so the adders end an interval now and then.
func TestQueuedBatchesLandWholeInOneInterval(t *testing.T) {
	const adders, enders, batches = 12, 0, 60
	for _, cores := range []int{1, 4} {
		before := runtime.GOMAXPROCS(cores)
		f := newFinder(t, Options{Budget: 1024, MaxDepth: 2})
		var total atomic.Int64
		end := func() {
			report := must(f.EndInterval(0.5))
			total.Add(report.Total)
			if report.Total%1_000_000 != 0 || report.Total > 0 && report.Spots[0].Path != "/hot" {
				t.Errorf("a batch was split: %+v", report)
			}
		}

		race(adders, enders, func(adder int) {
			batch := batchOf([]int{2, 100, 512, 513, 5000}[adder%5], adder)
			for i := range batches {
				add(t, f, batch...)
				if (adder+i)%20 == 0 {
					end()
				}
			}
		}, end)
		wantEqual(t, total.Load(), adders*batches*1_000_000)
		runtime.GOMAXPROCS(before)
	}
}

func TestRacingRequestsAreEachChargedOnce(t *testing.T) {
	const adders, enders, batches = 6, 1, 200
	f := newFinder(t, Options{Charge: 7})
	requests := repeated(2000, Request{"/api/login", 0})
	var added atomic.Int64
	var reported int64
	race(adders, enders, func(adder int) {
		random := rand.New(rand.NewSource(int64(adder)))
		for i := range batches {
			size := mixedSize(random, i)
			add(t, f, requests[:size]...)
			added.Add(int64(size))
		}
	}, func() {
		report := must(f.EndInterval(1))
		wantEqual(t, report.Total, 7*report.Requests)
		if report.Requests > 0 {
			wantEqual(t, report.Spots, []Spot{exactSpot("/api/login", report.Total, report.Total)})
		}
		reported += report.Requests
	})
	wantEqual(t, reported, added.Load())
}

// Some batches have a -1. Others have over half of the largest total, so an interval only takes one.
func TestEachRacingRequestIsCountedOrRefusedOnce(t *testing.T) {
	const adders, enders, batches = 6, 1, 200
	f := newFinder(t, Options{})
	var accepted, refused atomic.Int64
	var reported Report
	race(adders, enders, func(adder int) {
		random := rand.New(rand.NewSource(int64(adder)))
		for i := range batches {
			batch := repeated(mixedSize(random, i), Request{"/a", 1})
			odd := []int64{1, 1, -1, 1 << 62}[random.Intn(4)]
			batch[random.Intn(len(batch))].Bytes = odd
			err := f.Add(batch)
			if odd < 0 {
				wantError(t, err, ErrNegativeBytes, "")
			} else if odd == 1 {
				wantEqual(t, err, nil)
			} else if err != nil {
				wantError(t, err, ErrTotalTooLarge, "")
			}

			if err == nil {
				accepted.Add(int64(len(batch)))
			} else {
				refused.Add(int64(len(batch)))
			}
		}
	}, func() {
		report := must(f.EndInterval(1))
		reported.Requests += report.Requests
		reported.Refused += report.Refused
	})
	wantEqual(t, reported, Report{Requests: accepted.Load(), Refused: refused.Load()})
}

// Each batch has 7 bytes for /x, which come first, and 7 for /y, which come last. The sizes are of
// batches that are counted at once, that are queued, and that need several parcels.
func TestRacingBatchesLandWholeInOneBaseline(t *testing.T) {
	const adders, enders, batches = 6, 1, 300
	f := newFinder(t, Options{KeepBaseline: true})
	wantXLikeY := func(got answer) {
		if !hasWholeBatches(got) {
			t.Errorf("a batch was split: %+v", got)
		}
	}

	var ends, total, lastTotal int64
	race(adders, enders, func(adder int) {
		batch := make([]Request, []int{2, 100, 1200}[adder%3])
		batch[0], batch[len(batch)-1] = Request{"/x", 7}, Request{"/y", 7}
		for i := range batches {
			add(t, f, batch...)
			if i%50 == 0 {
				wantXLikeY(mustCompare(f.PeekAndCompare(0.01, 1)))
			}
		}
	}, func() {
		got := mustCompare(f.EndAndCompare(0.01, 1, Replace))
		wantEqual(t, got.HasBaseline, ends > 0)
		wantEqual(t, got.BaselineTotal, lastTotal)
		wantXLikeY(got)
		ends, total, lastTotal = ends+1, total+got.Total, got.Total
	})
	wantEqual(t, total, adders*batches*14)
}

// hasWholeBatches reports whether an answer, at a share of 0.01 and a scale of 1, is right for batches
// that each have 7 bytes for /x and 7 for /y.
func hasWholeBatches(got answer) bool {
	now, before := got.Total/2, got.BaselineTotal/2
	var spots []Spot
	if now > 0 {
		spots = []Spot{exactSpot("/x", now, now), exactSpot("/y", now, now)}
	}

	var surges []Surge
	if growth := now - before; got.HasBaseline && growth >= got.Threshold {
		surges = []Surge{exactSurge("/x", now, before, growth, growth), exactSurge("/y", now, before, growth, growth)}
	} else if got.HasBaseline && 2*growth >= got.Threshold {
		surges = []Surge{exactSurge("", 2*now, 2*before, 2*growth, 2*growth)}
	}
	return got.Total%14 == 0 && got.BaselineTotal%14 == 0 && slices.Equal(got.Spots, spots) && slices.Equal(got.Surges, surges)
}

func TestTheRootIsTheOneSurgeIfNeitherChildGrewEnough(t *testing.T) {
	f := withBaseline(t, Options{}, Request{"/x", 2849}, Request{"/y", 2849})
	add(t, f, Request{"/x", 2905}, Request{"/y", 2905})
	got := mustCompare(f.PeekAndCompare(0.01, 1))
	wantEqual(t, got.Threshold, 59)
	wantEqual(t, got.Surges, []Surge{exactSurge("", 5810, 5698, 112, 112)})
	wantEqual(t, hasWholeBatches(got), true)
}

// A race seldom gives two totals that are close, so this tries the check on all that are.
func TestWholeBatchesAreToldFromSplitOnes(t *testing.T) {
	f := newFinder(t, Options{KeepBaseline: true})
	end := func(batches int64, halves []Request) answer {
		add(t, f, append([]Request{{"/x", 7 * batches}, {"/y", 7 * batches}}, halves...)...)
		return mustCompare(f.EndAndCompare(0.01, 1, Replace))
	}
	wantEqual(t, hasWholeBatches(end(5, nil)), true)

	for _, before := range []int64{0, 1, 49, 50, 99, 100, 407, 1800} {
		for now := max(0, before-2); now <= before+before/40+2; now++ {
			for _, halves := range [][]Request{nil, {{"/x", 7}}, {{"/y", 7}}, {{"/x", 7}, {"/x", 7}}} {
				end(before, nil)
				if got := end(now, halves); hasWholeBatches(got) != (halves == nil) {
					t.Errorf("%d batches, and then %d and %v, were misjudged: %+v", before, now, halves, got)
				}
			}

			end(before, []Request{{"/x", 7}})
			if got := end(now, nil); hasWholeBatches(got) {
				t.Errorf("%d batches and a half, and then %d, were misjudged: %+v", before, now, got)
			}
		}
	}
}
