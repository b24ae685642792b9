expect to_multiple(875, 50, ceiling: 999) == 900
expect to_multiple(874, 50, ceiling: 999) == 850
expect to_multiple(612, 50, ceiling: 999) == 600
expect to_multiple(24, 50, ceiling: 999) == 0

// An odd step has no halves.
expect to_multiple(12, 5, ceiling: 999) == 10
expect to_multiple(13, 5, ceiling: 999) == 15

// A figure may go up to the ceiling, but not past it.
expect to_multiple(980, 50, ceiling: 1000) == 1000
expect to_multiple(980, 50, ceiling: 999) == 950
expect to_multiple(30, 50, ceiling: 30) == 0
