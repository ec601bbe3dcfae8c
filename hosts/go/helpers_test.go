package hotspot

// Helpers for making finders, calling them and checking their answers.

import (
	"errors"
	"reflect"
	"strings"
	"sync"
	"testing"
)

func must[T any](value T, err error) T {
	if err != nil {
		panic(err)
	}
	return value
}

func newFinder(t testing.TB, options Options) *Finder {
	f := must(New(options))
	t.Cleanup(f.Close)
	return f
}

// withBaseline returns a finder whose first interval had these requests, and is now its baseline.
func withBaseline(t testing.TB, options Options, batch ...Request) *Finder {
	options.KeepBaseline = true
	f := newFinder(t, options)
	add(t, f, batch...)
	must(f.EndInterval(0.1))
	return f
}

func add(t testing.TB, f *Finder, batch ...Request) {
	if err := f.Add(batch); err != nil {
		t.Error(err)
	}
}

// addAll shares out the requests among some goroutines, which add them in batches.
func addAll(t testing.TB, f *Finder, requests []Request, batch, goroutines int) {
	together(goroutines, func(worker int) {
		for at := worker * batch; at < len(requests); at += goroutines * batch {
			add(t, f, requests[at:min(at+batch, len(requests))]...)
		}
	})
}

// together runs several goroutines, and waits for them.
func together(count int, work func(worker int)) {
	var running sync.WaitGroup
	for worker := range count {
		running.Add(1)
		go func() {
			defer running.Done()
			work(worker)
		}()
	}
	running.Wait()
}

// An answer is all that a call that compares returns.
type answer struct {
	Report
	Comparison
}

func mustCompare(report Report, comparison Comparison, err error) answer {
	return answer{report, must(comparison, err)}
}

func errorOf(_ Report, _ Comparison, err error) error { return err }

func exactly(bytes int64) Bounds { return Bounds{bytes, bytes} }

func exactSpot(path string, total, own int64) Spot { return Spot{path, exactly(total), exactly(own)} }

func exactSurge(path string, now, baseline, growth, own int64) Surge {
	return Surge{path, exactly(now), exactly(baseline), exactly(growth), exactly(own)}
}

func wantError(t *testing.T, got, want error, words string) {
	t.Helper()
	if !errors.Is(got, want) || !strings.Contains(got.Error(), words) {
		t.Errorf("got %v, want %v with %q", got, want, words)
	}
}

func wantEqual[T any](t *testing.T, got, want T) {
	t.Helper()
	if !reflect.DeepEqual(got, want) {
		t.Errorf("got %+v, want %+v", got, want)
	}
}

// eachParcel visits a finder's parcels. No call of Add may be running.
func eachParcel(f *Finder, visit func(p *parcel)) {
	f.lock()
	defer f.unlock()
	for range parcelCount {
		p := <-f.spare
		visit(p)
		f.spare <- p
	}
}

// promisedBytes returns what README.md says that a finder may hold, apart from its queue, if no path
// is longer than longest.
func promisedBytes(budget, longest int) int {
	return budget * (longest + 220)
}

// wantToHoldAtMost checks the memory of a finder's counters. No call of Add may be running.
func wantToHoldAtMost(t *testing.T, f *Finder, most int) {
	t.Helper()
	f.lock()
	defer f.unlock()
	if held := int(f.state.heap.size + f.state.report_heap.size); held > most {
		t.Fatalf("the finder holds %d bytes, and was promised to hold at most %d", held, most)
	}
}
