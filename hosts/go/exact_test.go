package hotspot

// Exact counts, which share no code with the library that they check.

import (
	"strings"
	"testing"
)

// ancestry returns the branches that a path is under, most specific first.
func ancestry(path string) []string {
	branches := []string{path}
	for path != "" {
		path = path[:max(0, strings.LastIndex(path, "/"))]
		branches = append(branches, path)
	}
	return branches
}

// exactBytes returns each branch's true bytes, and those that aren't under a more specific one of the
// listed branches.
func exactBytes(requests []Request, listed []string) (all, own map[string]int64) {
	all, own = map[string]int64{}, map[string]int64{}
	isListed := map[string]bool{}
	for _, branch := range listed {
		isListed[branch] = true
	}
	for _, request := range requests {
		isAssigned := false
		for _, branch := range ancestry(request.Path) {
			all[branch] += request.Bytes
			if !isAssigned {
				own[branch] += request.Bytes
			}
			isAssigned = isAssigned || isListed[branch]
		}
	}
	return all, own
}

func wantWithin(t *testing.T, branch string, bounds Bounds, exact int64) {
	t.Helper()
	if exact < bounds.Lower || exact > bounds.Upper {
		t.Fatalf("%q has %d bytes, outside %v", branch, exact, bounds)
	}
}
