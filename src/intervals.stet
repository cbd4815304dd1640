// A run of points on the ridge, such as a piece, a section or a part.

// The points in start..end.
pub data Interval { start: Size, end: Size }

// The whole of the window that has this start and size is among its points.
pub spec fn Interval.holds(self, start: Int, size: Int) -> Bool { @start <= start <= @end - size }
