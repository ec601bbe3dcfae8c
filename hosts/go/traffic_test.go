package hotspot

// Requests for the tests and the benchmarks.

import (
	"fmt"
	"math"
	"math/rand"
	"strconv"
	"strings"
)

func repeated(count int, request Request) []Request {
	batch := make([]Request, count)
	for i := range batch {
		batch[i] = request
	}
	return batch
}

// batchOf returns a batch of 1,000,000 bytes, nearly all of which are in its last request.
func batchOf(size, name int) []Request {
	batch := make([]Request, size)
	for i := range batch {
		batch[i] = Request{fmt.Sprintf("/%d/%d", name, i), 1}
	}
	batch[size-1] = Request{"/hot", 1_000_000 - int64(size-1)}
	return batch
}

// pathOf returns a path of one level and the given size, which ends with a number.
func pathOf(size, number int) string {
	digits := strconv.Itoa(number)
	return "/" + strings.Repeat("x", max(0, size-1-len(digits))) + digits
}

// flood returns requests that are mostly for paths that never come again. A file is hot throughout,
// its folder is too, and another tenant joins in for the last third.
func flood(size int) []Request {
	random := rand.New(rand.NewSource(1))
	requests := make([]Request, size)
	for i := range requests {
		path := fmt.Sprintf("/tenant%d/dir%d/%x", random.Intn(500), random.Intn(40), random.Int63())
		switch roll := random.Intn(100); {
		case roll < 15:
			path = "/acme/video/launch.mp4"
		case roll < 25:
			path = fmt.Sprintf("/acme/video/%x", random.Int63())
		case roll < 55 && i > size*2/3:
			path = fmt.Sprintf("/late/%x/%x", random.Intn(1000), random.Int63())
		}
		requests[i] = Request{path, random.Int63n(100_000)}
	}
	return requests
}

// oddPaths stretches a flood's paths, so that some are long, some deep and some out of reach.
func oddPaths(size int) []Request {
	requests := flood(size)
	for i := range requests {
		path := &requests[i].Path
		switch i % 8 {
		case 0:
			*path = "/" + strings.Repeat("long", i%160) + *path
		case 1:
			*path += strings.Repeat("/deep", i%23)
		case 2:
			*path = (*path)[1:]
		case 3:
			*path = (*path)[:i%len(*path)]
		}
	}
	return requests
}

// gatewayTraffic returns what a busy gateway serves. A few of its 2,000 tenants get most of the
// requests. Two thirds are for files, which have a like skew, and the rest have an id in the middle
// that never comes again.
func gatewayTraffic(size int) []Request {
	random := rand.New(rand.NewSource(1))
	tenants := rand.NewZipf(random, 1.1, 1, 2000-1)
	files := rand.NewZipf(random, 1.1, 1, 100_000-1)
	areas := []string{"static", "assets", "media"}
	kinds := []string{"images", "video", "scripts", "styles", "docs"}
	resources := []string{"users", "orders", "carts", "jobs"}
	actions := []string{"items", "status", "events"}

	requests := make([]Request, size)
	for i := range requests {
		var path string
		if random.Intn(3) > 0 {
			file := files.Uint64()
			folder := file * 7919 % 150
			path = fmt.Sprintf("/tenant-%04d/%s/%s/set%d/f%05d.png",
				tenants.Uint64(), areas[folder%3], kinds[folder/3%5], folder/15, file)
		} else {
			path = fmt.Sprintf("/tenant-%04d/api/v2/%s/%016x/%s",
				tenants.Uint64(), resources[random.Intn(4)], random.Uint64(), actions[random.Intn(3)])
		}
		requests[i] = Request{path, 200 + int64(min(400_000, math.Exp(9.2+1.2*random.NormFloat64())))}
	}
	return requests
}
