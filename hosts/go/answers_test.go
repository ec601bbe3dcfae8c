package hotspot

import (
	"crypto/sha256"
	"fmt"
	"testing"
)

// digestedFields prints the fields of a report that the digests cover.
func digestedFields(r Report) string {
	return fmt.Sprintf("{%v %v %v %v %v %v}", r.Total, r.Threshold, r.MaxError, r.Truncated, r.Counters, r.Spots)
}

// The digests were recorded from a build that counted as plain/ does, so only a change to the rules
// should change one. However the requests are batched, every counter that's listed has to be the same.
func TestAnswersAreThoseOfThePlainLibrary(t *testing.T) {
	for _, sample := range []struct {
		options  Options
		requests []Request
		digest   string
	}{
		{Options{}, flood(200_000), "3a0f509e4ca07612"},
		{Options{}, oddPaths(200_000), "366482ba1cc92dbf"},
		{Options{Budget: 700, MaxDepth: 20, MaxPathBytes: 130}, oddPaths(50_000), "cf060c913ffb19f0"},
	} {
		f := newFinder(t, sample.options)
		for _, batch := range []int{3, 512, len(sample.requests)} {
			addAll(t, f, sample.requests, batch, 1)
			answers := sha256.New()
			for _, request := range sample.requests[len(sample.requests)-2000:] {
				fmt.Fprint(answers, must(f.Bounds(request.Path)))
			}
			peeked, ended := must(f.Peek(0.01)), must(f.EndInterval(0.000001))
			wantEqual(t, ended.Requests, int64(len(sample.requests)))
			fmt.Fprint(answers, digestedFields(peeked), " ", digestedFields(ended))
			wantEqual(t, fmt.Sprintf("%x", answers.Sum(nil)[:8]), sample.digest)
		}
	}
}
