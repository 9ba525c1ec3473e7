// What the filters do on one sample, for the bank's proofs.
part of ladder

// The next sample's solution.
pub spec fn Charges.solution(self, input: Row, solver: Solver) -> Solution {
  @begin(input, solver).finish()
}

pub spec fn Charges.echoed(self, solved: Solution, tuning: Tuning) -> Charges {
  var next = self
  next.echo(solved, tuning)
  next
}

pub spec fn Charges.passed(self, solved: Solution, tuning: Tuning) -> (Charges, Row) {
  var next = self
  output = next.pass(solved, tuning)
  (next, output)
}
