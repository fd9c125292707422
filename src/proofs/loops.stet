// Why a Tree has no loop. Each frame has a height that exists only in proofs.
part of tree

spec data Lift { frames: List<Name>, amount: Int } where amount >= 0

spec data Heights { lifts: List<Lift> = [] }

spec fn Heights.ceiling(self) -> Int { @lifts.sum(lift => lift.amount) }

spec fn Heights.of(self, frame: Name) -> Int {
  claim 0 <= result <= @ceiling()

  @lifts.sum(lift => if lift.frames.has(frame) { lift.amount } else { 0 })
}

spec fn Heights.lifted(self, frames: [Name], amount: Int) -> Heights {
  require amount >= 0
  claim every frame: Name {
    result.of(frame) == @of(frame) + if frames.has(frame) { amount } else { 0 }
  }

  Heights { lifts: @lifts + [Lift { frames, amount }] }
}

proof fn chain_rises(tree: Tree, frames: [Name], index: Int) {
  require tree.is_chain(frames), 0 < index < frames.size
  claim tree.heights.of(frames[0]) < tree.heights.of(frames[index])

  if index > 1 { chain_rises(tree, frames, index - 1) }
}

// Climbing one chain never leads to a frame that's at or below the start on another.
pub proof fn never_descends(tree: Tree, a: [Name], i: Int, j: Int, b: [Name], m: Int, n: Int) {
  require tree.is_chain(a), 0 <= i < j < a.size
  require tree.is_chain(b), 0 <= m <= n < b.size, a[i] == b[n]
  claim a[j] != b[m]

  chain_rises(tree, a[i..], j - i)
  if m < n { chain_rises(tree, b[m..], n - m) }
}

// A chain's first frame is under the child just if the chain meets the child, or its last frame is.
pub proof fn is_under_along(tree: Tree, frames: [Name], index: Int, child: Name) {
  require tree.is_chain(frames), 0 <= index < frames.size
  claim tree.is_under(frames[0], child)
    == ((any i in 0..index { frames[i] == child }) or tree.is_under(frames[index], child))

  if index > 0 { is_under_along(tree, frames, index - 1, child) }
}

pub proof fn ends_under_none(tree: Tree, frames: [Name], index: Int) {
  require tree.is_chain(frames), 0 <= index < frames.size - 1
  claim not tree.is_under(frames[frames.size - 1], frames[index])

  chain_rises(tree, frames[index..], frames.size - 1 - index)
}

// Each step up a link leaves less of this, so every climb ends.
pub spec fn Tree.headroom(self, frame: Name) -> Int {
  claim result >= 0

  @heights.ceiling() - @heights.of(frame)
}

// A chain crosses no link twice.
pub proof fn is_short(tree: Tree, frames: [Name]) {
  require tree.is_chain(frames)
  claim frames.size <= tree.links.size + 1

  children = frames[..frames.size - 1]
  prove every j in 0..children.size {
    every i in 0..j { children[i] != children[j] }
  } by {
    chain_rises(tree, frames[i..], j - i)
  }

  pigeonhole(children, child => child, tree.links.keys())
}
