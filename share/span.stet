// Some of a text, as the bytes from `start` up to but not including `end`.
pub data Span { start: Size, end: Size } where start < end

pub fn Span.overlaps(self, other: Span) -> Bool { @start < other.end and other.start < @end }

pub fn Span.contains(self, other: Span) -> Bool { @start <= other.start and other.end <= @end }

// Covers both, and whatever is between them.
pub fn Span.joined(self, other: Span) -> Span {
  Span { start: min(@start, other.start), end: max(@end, other.end) }
}

// Whether it's inside the text, and doesn't cut a character in two.
pub fn Span.fits(self, text: Str) -> Bool { text.slice(@start, @end) is not none }

pub fn Span.read(self, text: Str) -> Str {
  from text

  text[@start..@end]
}
