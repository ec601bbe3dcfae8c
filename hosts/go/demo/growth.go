package main

import (
	"fmt"
	"io"
	"math/rand"

	"hotspot"
)

// A tenant that gains this share of the traffic is worth a look, though it's far from heavy.
const surgeShare = 0.02

// runLongOverload plays a small tenant's jump, which lasts three intervals and leaves it under heavyShare.
// No interval with a surge becomes the baseline, so the jump is listed for as long as it lasts.
func runLongOverload(out io.Writer) error {
	finder, err := hotspot.New(hotspot.Options{Budget: 8192, KeepBaseline: true})
	if err != nil {
		return err
	}
	defer finder.Close()

	fmt.Fprintln(out, "A small tenant jumps, behind two big ones")
	for interval, isOverloaded := range []bool{false, false, true, true, true, false} {
		serveInterval(finder, int64(interval), func(random *rand.Rand) string {
			switch {
			case isOverloaded && random.Intn(100) < 6:
				return fmt.Sprintf("/hooli/export/%d.csv", random.Int())
			case random.Intn(100) < 60:
				return fmt.Sprintf("/acme/video/%d.mp4", random.Intn(100))
			default:
				return fmt.Sprintf("/globex/archive/%d.pdf", random.Intn(100))
			}
		})

		report, comparison, err := finder.EndAndCompare(surgeShare, 1, hotspot.ReplaceIfQuiet)
		if err != nil {
			return err
		}
		printComparison(out, interval+1, report, comparison)
	}
	return nil
}

func printComparison(out io.Writer, interval int, report hotspot.Report, comparison hotspot.Comparison) {
	fmt.Fprintf(out, "  interval %d: %d bytes, ", interval, report.Total)
	if !comparison.HasBaseline {
		fmt.Fprintln(out, "no baseline yet")
		return
	}
	fmt.Fprintf(out, "against %d at age %d\n", comparison.BaselineTotal, comparison.BaselineAge)
	for _, surge := range comparison.Surges {
		fmt.Fprintf(out, "    %-24s +%3.1f%%  own growth %d..%d  now %d..%d  baseline %d..%d\n",
			nameOf(surge.Path), 100*float64(surge.OwnGrowth.Lower)/float64(report.Total),
			surge.OwnGrowth.Lower, surge.OwnGrowth.Upper,
			surge.Now.Lower, surge.Now.Upper, surge.Baseline.Lower, surge.Baseline.Upper)
	}
}
