package hotspot

import (
	"maps"
	"math/rand"
	"strings"
	"testing"
)

// tangledRequests returns requests whose paths often share branches. Their sizes are on every side
// of those at which Go packs a path in another way, cuts it off or starts another parcel.
func tangledRequests(random *rand.Rand, size int) []Request {
	longestName := []int{4, 20, 300}[random.Intn(3)]
	requests := make([]Request, size)
	for i := range requests {
		var path []byte
		if i > 0 && random.Intn(8) > 0 {
			earlier := requests[random.Intn(i)].Path
			path = []byte(earlier[:min(len(earlier), random.Intn(2*len(earlier)+1), 400)])
		}
		for range random.Intn(4) {
			path = append(path, '/')
			for range random.Intn(longestName) {
				path = append(path, "ab\x00\xff"[random.Intn(4)])
			}
		}
		requests[i] = Request{string(path), random.Int63n(50)}
	}
	return requests
}

// The library is proved to count just what it's given, and this checks what Go gives it. With room
// for every branch the counts are exact, so one wrong byte or one lost request shows.
func TestAnyBatchReachesTheLibraryWhole(t *testing.T) {
	for seed := range int64(60) {
		random := rand.New(rand.NewSource(seed))
		options := Options{
			Budget:       1 << 20,
			MaxDepth:     []int{2, 16, 256}[random.Intn(3)],
			MaxPathBytes: []int{1, 31, 32, 63, 64, 65, 512, 1 << 40}[random.Intn(8)],
		}
		isInReach := func(branch string) bool {
			return branch == "" || len(branch) <= options.MaxPathBytes && strings.Count(branch[1:], "/") < options.MaxDepth
		}

		requests := tangledRequests(random, 1500)
		f := newFinder(t, options)
		addAll(t, f, requests, []int{1, 63, 64, 512, 513, 1500}[random.Intn(6)], 1+random.Intn(4))

		// A branch has a counter just if it's within reach and has had some bytes.
		totals, _ := exactBytes(requests, nil)
		maps.DeleteFunc(totals, func(branch string, bytes int64) bool { return bytes == 0 || !isInReach(branch) })
		var truncated int64
		for _, request := range requests {
			if !isInReach(request.Path) {
				truncated += request.Bytes
			}
		}

		report := must(f.Peek(1))
		report.Spots = nil
		wantEqual(t, report, Report{
			Requests: int64(len(requests)), Total: totals[""], Threshold: totals[""], Truncated: truncated, Counters: len(totals),
		})
		for branch, exact := range totals {
			if bounds := must(f.Bounds(branch)); bounds != (Bounds{exact, exact}) {
				t.Fatalf("with seed %d, %q has %v and not %d", seed, branch, bounds, exact)
			}
		}
	}
}
