// Exact geometry on the unrolled lining.
import ./lengths { Millimeters }

pub data Point { chainage: Millimeters, offset: Millimeters }

// A straight piece of a trace. It may run either way along the tunnel, or straight across it.
pub data Segment { start: Point, end: Point }

// A stretch of the tunnel, including both of its ends.
pub data Span { from: Millimeters, to: Millimeters } where from <= to

pub fn Span.has(self, chainage: Millimeters) -> Bool { @from <= chainage <= @to }
