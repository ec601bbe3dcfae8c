package main

import (
	"fmt"
	"io"
	"math/rand"

	"hotspot"
)

// What a request costs the gateway in headers and work, whatever the size of its reply.
const requestCharge = 2000

// runRetryStorm plays an interval in which half of the requests are retries that get a short error.
// They have hardly any of the bytes, so it takes a charge to list them.
func runRetryStorm(out io.Writer, charge int64) error {
	finder, err := hotspot.New(hotspot.Options{Budget: 1024, Charge: charge})
	if err != nil {
		return err
	}
	defer finder.Close()

	random := rand.New(rand.NewSource(0))
	batch := make([]hotspot.Request, batchSize)
	for range workers * batchesPerWorker {
		for i := range batch {
			if i%2 == 0 {
				batch[i] = hotspot.Request{Path: "/acme/api/login", Bytes: 150}
			} else {
				batch[i] = hotspot.Request{Path: usualPath(random), Bytes: random.Int63n(30_000)}
			}
		}
		if err := finder.Add(batch); err != nil {
			return err
		}
	}

	report, err := finder.EndInterval(heavyShare)
	if err != nil {
		return err
	}
	printReport(out, fmt.Sprintf("A retry storm, with a charge of %d", charge), report)
	fmt.Fprintf(out, "  its %d requests really had %d bytes\n", report.Requests, report.Total-charge*report.Requests)
	return nil
}
