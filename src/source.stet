// Places in the text of an exercise.

// The bytes from `start` to `end`, which begin on `line`.
pub data Span { line: Int, start: Size, end: Size }
