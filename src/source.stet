// Places in the text of an exercise.

// The bytes from `start` to `end`, which begin on `line`.
pub data Span { line: Int, start: Size, end: Size }

// A reason why an exercise can't be run: it's malformed, or it uses a part of JavaScript that the
// language leaves out. An exercise can't catch this, since it would then print something that real
// JavaScript doesn't.
pub data Mistake { site: Span, message: Text }

pub fn unsupported(site: Span, feature: Str) -> Mistake {
  Mistake { site, message: "{feature} isn't part of the exercise language" }
}
