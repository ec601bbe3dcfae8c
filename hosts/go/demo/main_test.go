package main

import (
	"regexp"
	"slices"
	"strings"
	"testing"
)

func TestEachOverloadIsBlamedOnItsCause(t *testing.T) {
	var out strings.Builder
	if err := runShortOverloads(&out); err != nil {
		t.Fatal(err)
	}

	// Spots with nearly equal shares may come in either order.
	got := regexp.MustCompile(`"[^"]*"|everything else`).FindAllString(out.String(), -1)
	slices.Sort(got)
	want := []string{
		`"/acme/video/launch.mp4"`, `"/globex/archive"`, `"/initech"`, `"/initech/app/bundle.js"`,
		"everything else", "everything else", "everything else",
	}
	if !slices.Equal(got, want) {
		t.Errorf("the demo printed:\n%s", &out)
	}
}

func TestALongOverloadIsListedUntilItEnds(t *testing.T) {
	var out strings.Builder
	if err := runLongOverload(&out); err != nil {
		t.Fatal(err)
	}

	got := regexp.MustCompile(`no baseline|age \d+|"[^"]*"|everything else`).FindAllString(out.String(), -1)
	want := []string{
		"no baseline", "age 1",
		"age 1", `"/hooli/export"`, "age 2", `"/hooli/export"`, "age 3", `"/hooli/export"`,
		"age 4",
	}
	if !slices.Equal(got, want) {
		t.Errorf("the demo printed:\n%s", &out)
	}
}

func TestARetryStormIsListedOnlyWithACharge(t *testing.T) {
	for charge, spots := range map[int64][]string{
		0:             {"everything else"},
		requestCharge: {"everything else", `"/acme/api/login"`},
	} {
		var out strings.Builder
		if err := runRetryStorm(&out, charge); err != nil {
			t.Fatal(err)
		}

		// The real bytes are the same either way.
		got := regexp.MustCompile(`"[^"]*"|everything else|\d+ requests.*`).FindAllString(out.String(), -1)
		if !slices.Equal(got, append(spots, "250000 requests really had 1893288919 bytes")) {
			t.Errorf("the demo printed:\n%s", &out)
		}
	}
}
