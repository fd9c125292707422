// Why a Tree has no loop. Each frame has a height that exists only in proofs.
part of tree

spec data Lift { frames: List<Name>, amount: Int } where amount >= 0

spec data Heights { lifts: List<Lift> = [] }

spec fn Heights.ceiling(self) -> Int { @lifts.sum(lift => lift.amount) }

spec fn Heights.of(self, frame: Name) -> Int {
  claim 0 <= result <= @ceiling()

  @lifts.sum(lift => if lift.frames.has(frame) { lift.amount } else { 0 })
}

spec fn Heights.lifted(self, frames: [Name], amount: Int) -> Heights {
  require amount >= 0
  claim every frame: Name {
    result.of(frame) == @of(frame) + if frames.has(frame) { amount } else { 0 }
  }

  Heights { lifts: @lifts + [Lift { frames, amount }] }
}

proof fn chain_rises(tree: Tree, frames: [Name], index: Int) {
  require tree.is_chain(frames), 0 < index < frames.size
  claim tree.heights.of(frames[0]) < tree.heights.of(frames[index])

  if index > 1 { chain_rises(tree, frames, index - 1) }
}

// Climbing one chain never leads to a frame that's at or below the start on another.
pub proof fn never_descends(tree: Tree, a: [Name], i: Int, j: Int, b: [Name], m: Int, n: Int) {
  require tree.is_chain(a), 0 <= i < j < a.size
  require tree.is_chain(b), 0 <= m <= n < b.size, a[i] == b[n]
  claim a[j] != b[m]

  chain_rises(tree, a[i..], j - i)
  if m < n { chain_rises(tree, b[m..], n - m) }
}
