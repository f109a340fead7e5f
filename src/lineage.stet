// Which turn queued each turn of a run so far. Turns are known by their numbers.

pub type Lineage {
  queuers: List<Int> = [],  // For turn 2 onward, since nothing queued the main script.
}
  // A turn is queued by an earlier one.
  claim every at, queuer in @queuers { 1 <= queuer < at + 2 }

pub fn Lineage.new() -> Lineage { Lineage {} }

pub fn Lineage.add_turn(edit self, queuer: Int) {
  require 1 <= queuer <= @queuers.size + 1

  @queuers.push(queuer)
}

// The latest turn, the turn that queued it, and so on back to turn 1.
pub fn Lineage.back_from_latest(self) -> List<Int> {
  claim result.first() == @queuers.size + 1 and result.last() == 1
  claim every i in 1..result.size { @queuers.get(result[i - 1] - 2) == result[i] }

  // No turn is listed twice, or out of order.
  claim every i in 1..result.size { result[i] < result[i - 1] }

  var turn = @queuers.size + 1
  var turns: List<Int> = [turn]
  while turn > 1 {
    turn = @queuers[turn - 2]
    turns.push(turn)
  }

  turns
}
