package hotspot

// Counting is quickest if it stays on one core, which then has the counters in its cache. So callers
// only fill parcels, side by side, and queue them for one goroutine to count. It's started when
// enough are waiting, and ends when none are. A call that reads the counts first counts whatever is
// still queued, so nobody can tell that it was put off.

const (
	parcelCount = 8

	// Waking a goroutine takes a good part of the time that counting a parcel does. So they're handed
	// over this many at a time, in each direction.
	handover = parcelCount / 2

	// The most calls of Add that run at once. Each holds at most one parcel, so if none is spare then
	// enough are queued for the counting to have been started.
	mostAdding = parcelCount - handover

	// A batch with fewer requests than this is counted by its caller.
	leastQueued = 64
)

// enqueue passes on a full parcel. The caller holds f.ordering.
func (f *Finder) enqueue(p *parcel) {
	f.queued <- p
	if f.needsCounter() {
		go f.countInBackground()
	}
}

// needsCounter reports whether the caller has to see to the queue, as it's long and nobody else will.
func (f *Finder) needsCounter() bool {
	return len(f.queued) >= handover && f.hasCounter.CompareAndSwap(false, true)
}

func (f *Finder) countInBackground() {
	for isNeeded := true; isNeeded; isNeeded = f.needsCounter() {
		f.counting.Lock()
		f.countQueued()
		f.counting.Unlock()
		f.hasCounter.Store(false)
	}
}

// countQueued counts parcels until none is queued. The caller holds f.counting.
func (f *Finder) countQueued() {
	for len(f.queued) > 0 {
		counted := make([]*parcel, 0, handover)
		for len(counted) < handover && len(f.queued) > 0 {
			p := <-f.queued
			f.count(p)
			counted = append(counted, p)
		}
		for _, p := range counted {
			f.spare <- p
		}
	}
}

// lock brings the counts up to date, and keeps them as they are until unlock.
func (f *Finder) lock() {
	f.ordering.Lock()
	f.counting.Lock()
	f.countQueued()
}

func (f *Finder) unlock() {
	f.counting.Unlock()
	f.ordering.Unlock()
}
