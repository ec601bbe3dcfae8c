// Finds the busiest branches of a path hierarchy in a flood of requests, in fixed memory.
