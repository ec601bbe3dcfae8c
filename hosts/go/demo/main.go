// Demo plays a gateway through three overloads, and prints each interval's report. Then it plays one
// that lasts several intervals, and prints what grew. Last comes a retry storm, without a charge and
// with one.
package main

import (
	"fmt"
	"io"
	"log"
	"math/rand"
	"os"
	"sync"

	"hotspot"
)

const (
	workers          = 4
	batchesPerWorker = 250
	batchSize        = 250
	heavyShare       = 0.05
)

// An overload adds its own paths to the usual traffic.
type overload struct {
	title string
	path  func(random *rand.Rand) string
}

var overloads = []overload{
	{"One file goes viral", func(*rand.Rand) string {
		return "/acme/video/launch.mp4"
	}},
	{"A crawler walks one folder", func(random *rand.Rand) string {
		return fmt.Sprintf("/globex/archive/%d.pdf", random.Int())
	}},
	{"A whole tenant is busy, and so is one of its files", func(random *rand.Rand) string {
		if random.Intn(3) == 0 {
			return "/initech/app/bundle.js"
		}
		return fmt.Sprintf("/initech/user%d/%d.json", random.Intn(5000), random.Int())
	}},
}

func main() {
	if err := runShortOverloads(os.Stdout); err != nil {
		log.Fatal(err)
	}
	if err := runLongOverload(os.Stdout); err != nil {
		log.Fatal(err)
	}
	for _, charge := range []int64{0, requestCharge} {
		if err := runRetryStorm(os.Stdout, charge); err != nil {
			log.Fatal(err)
		}
	}
}

// runShortOverloads plays each of the overloads for one interval.
func runShortOverloads(out io.Writer) error {
	finder, err := hotspot.New(hotspot.Options{Budget: 1024})
	if err != nil {
		return err
	}
	defer finder.Close()

	for _, overload := range overloads {
		serveInterval(finder, 0, overload.path)

		// A real gateway would do this on a time.Ticker, while its workers carry on.
		report, err := finder.EndInterval(heavyShare)
		if err != nil {
			return err
		}
		printReport(out, overload.title, report)
	}
	return nil
}

// serveInterval has the workers serve one interval's requests. Most of the paths come from busyPath.
func serveInterval(finder *hotspot.Finder, seed int64, busyPath func(*rand.Rand) string) {
	var serving sync.WaitGroup
	for worker := range int64(workers) {
		serving.Add(1)
		go func() {
			defer serving.Done()
			serve(finder, busyPath, rand.New(rand.NewSource(seed*workers+worker)))
		}()
	}
	serving.Wait()
}

// serve stands for one of the gateway's workers, which pushes what it has served in batches.
func serve(finder *hotspot.Finder, busyPath func(*rand.Rand) string, random *rand.Rand) {
	batch := make([]hotspot.Request, batchSize)
	for range batchesPerWorker {
		for i := range batch {
			path := usualPath(random)
			if random.Intn(100) < 60 {
				path = busyPath(random)
			}
			batch[i] = hotspot.Request{Path: path, Bytes: random.Int63n(40_000)}
		}

		// Losing a batch's counts is no reason to stop serving.
		if err := finder.Add(batch); err != nil {
			log.Print(err)
		}
	}
}

func usualPath(random *rand.Rand) string {
	return fmt.Sprintf("/tenant%d/dir%d/%d.html", random.Intn(300), random.Intn(20), random.Intn(1000))
}

func printReport(out io.Writer, title string, report hotspot.Report) {
	fmt.Fprintf(out, "%s: %d bytes, %d counters\n", title, report.Total, report.Counters)
	for _, spot := range report.Spots {
		fmt.Fprintf(out, "  %-26s %4.1f%%  own %d..%d  total %d..%d\n",
			nameOf(spot.Path), 100*float64(spot.Own.Lower)/float64(report.Total),
			spot.Own.Lower, spot.Own.Upper, spot.Total.Lower, spot.Total.Upper)
	}
}

func nameOf(branch string) string {
	if branch == "" {
		return "everything else"
	}

	// Paths come from strangers, so they're quoted.
	return fmt.Sprintf("%q", branch)
}
