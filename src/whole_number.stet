// A number on the command line, which is written in digits alone and may be of any size.

// One that's too large for an Int is kept as the largest, since no time or line comes after either.
pub data WholeNumber { value: Int }

pub WholeNumber is Shown {
  fn text(self) -> Text { "{@value}" }
}

pub WholeNumber is FromText {
  misfit = "has to be a whole number"

  fn read(text: Str) -> WholeNumber? {
    if text.is_empty() or not text.bytes.all(byte => byte.is_digit()) { return none }
    WholeNumber { value: text.parse_digits(10) else Int.max_value() }
  }
}
