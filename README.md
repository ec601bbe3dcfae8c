# hotspot

Finds the busiest branches of a path hierarchy in a flood of requests. See SPEC.md.
