// What a sort counts as it goes.

pub data Tally {
  comparisons: Int = 0,
  inversions: i128 = 0,  // Each time that an item passes another, one pair has been put in order.
}

// This many items have each passed that many others.
pub fn Tally.add_passes(edit self, movers: Int, passed: Int) {
  claim @comparisons == old @comparisons
  claim @inversions == old @inversions + movers * passed

  @inversions += i128(movers) * i128(passed)
}

// Each of this many items has passed all the others.
pub fn Tally.add_reversal(edit self, size: Size) {
  claim @comparisons == old @comparisons
  claim @inversions == old @inversions + size * (size - 1) / 2

  @inversions += i128(size) * i128(size - 1) / 2
}

// Where comparisons are added up in bulk, proofs count each call as it's made, to check the sum.
// The program itself doesn't keep this.
pub type Calls = ProofOnly<CallCount>

pub spec data CallCount { count: Int }

pub inline fn no_calls() -> Calls {
  claim result.count == 0

  proof_only(CallCount { count: 0 })
}

// Passes on a comparison's answer.
pub inline fn counted(answer: Bool, edit calls: Calls) -> Bool {
  claim result == answer and calls.count == old calls.count + 1

  calls = proof_only(CallCount { count: calls.count + 1 })
  answer
}
