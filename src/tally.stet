// How often each outcome has come up. An outcome is a trial's measurements as binary digits.
import ./limits { max_measurements_per_trial }

pub type Digits = Int where 1 <= it <= max_measurements_per_trial

// `counts` is empty until a trial ends, so a run that's waiting takes little memory.
pub type Tally { pub readonly digits: Digits, counts: List<Size>, pub readonly completed: Size = 0 }
  claim @completed == @counts.sum()

pub data Row { outcome: Int, count: Size }

pub fn Tally.new(digits: Digits) -> Tally {
  claim result.completed == 0

  Tally { digits, counts: [] }
}

pub fn Tally.record(edit self, outcome: Int, trials: Size) {
  claim @completed == old @completed + trials

  if @counts.is_empty() { @counts = List<Size>.filled(1 << @digits, 0) }
  @counts[outcome] += trials
  @completed += trials
}

// Lists the outcomes that have come up, in ascending order.
pub fn Tally.rows(self) -> List<Row> {
  claim result.sum(row => row.count) == @completed

  var rows = List<Row>()
  for outcome, count in @counts {
    invariant rows.sum(row => row.count) == @counts[..outcome].sum()

    if count > 0 { rows.push(Row { outcome, count }) }
  }

  rows
}
