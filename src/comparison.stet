// Compares a prediction with the real output, a line at a time as the exercise prints it.
import unicode

pub type Comparison {
  pub readonly predicted: List<Text>,
  pub readonly matched: Size = 0,  // How many lines came before the first difference.
  pub readonly has_differed: Bool = false,
  printed: ProofOnly<List<Text>> = proof_only([]),
}
  // Every line before the difference is right.
  claim @matched <= @predicted.size
    and @matched <= @printed.size
    and @printed[..@matched] == @predicted[..@matched]

  // The line at the difference is wrong, or wasn't predicted at all.
  claim if @has_differed {
    @matched < @printed.size
      and (@matched == @predicted.size or @printed[@matched] != @predicted[@matched])
  } else {
    @matched == @printed.size
  }

pub fn Comparison.new(take predicted: List<Text>) -> Comparison {
  claim result.predicted == old predicted and result.printed.is_empty()

  Comparison { predicted }
}

pub fn Comparison.add_printed(edit self, line: Text) {
  claim @printed == old @printed + [line] and @predicted == old @predicted

  if not @has_differed and @next_predicted() == line { @matched += 1 } else { @has_differed = true }
  @printed = proof_only(@printed + [line])
}

// Whether the prediction is right, if nothing more is printed.
pub fn Comparison.is_right(self) -> Bool {
  claim result == (@printed == @predicted)

  not @has_differed and @matched == @predicted.size
}

// The first line of the prediction that hasn't been matched.
pub fn Comparison.next_predicted(self) -> Text? { @predicted.get(@matched) }

// The part of a line that's compared, or none if the line is skipped. This goes for both the
// prediction and the output, since a learner can't see spaces at the end of either.
pub fn significant(line: Str) -> Text? {
  trimmed = unicode.trim(line)
  if trimmed.is_empty() { none } else { trimmed }
}

pub fn prediction_lines(text: Str) -> List<Text> {
  text.trim_prefix("\u{FEFF}").lines().filter_map(significant)
}
