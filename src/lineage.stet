// Which turn queued each turn of a run so far. Turns are known by their numbers.

pub type Lineage {
  queuers: List<Int> = [],  // For turn 2 onward, since nothing queued the main script.
}

pub fn Lineage.new() -> Lineage { Lineage {} }

pub fn Lineage.add_turn(edit self, queuer: Int) { @queuers.push(queuer) }

// The latest turn, the turn that queued it, and so on back to turn 1.
pub fn Lineage.back_from_latest(self) -> List<Int> {
  var turn = @queuers.size + 1
  var turns: List<Int> = [turn]
  while turn > 1 {
    turn = @queuers[turn - 2]
    turns.push(turn)
  }

  turns
}
