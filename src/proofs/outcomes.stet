// Why a conversion has only one outcome, and which changes to a link leave it alone.
part of convert

proof fn paths_agree(tree: Tree, from: Name, to: Name) {
  claim every one: Path {
    every other: Path {
      if is_path(tree, one, from, to) and is_path(tree, other, from, to) { identical(one, other) }
    }
  } by {
    has_one_path(tree, from, to, one, other)
  }
}

proof fn has_one_path(tree: Tree, from: Name, to: Name, one: Path, other: Path) {
  require is_path(tree, one, from, to), is_path(tree, other, from, to)
  claim identical(one, other)

  ends_where_they_meet(tree, from, to, one, other)
  ends_where_they_meet(tree, from, to, other, one)
  ends_where_they_meet(tree, to, from, flipped(one), flipped(other))
  ends_where_they_meet(tree, to, from, flipped(other), flipped(one))
  climb_alike(tree, one.from, other.from, 0, 0, one.from.size - 1)
  climb_alike(tree, one.to, other.to, 0, 0, one.to.size - 1)
}

spec fn flipped(path: Path) -> Path { Path { from: path.to, to: path.from } }

proof fn ends_where_they_meet(tree: Tree, from: Name, to: Name, one: Path, other: Path) {
  require is_path(tree, one, from, to), is_path(tree, other, from, to)
  claim other.from.size <= one.from.size

  (i, j) = (one.from.size - 1, one.to.size - 1)
  (m, n) = (other.from.size - 1, other.to.size - 1)
  if m <= i { return }
  climb_alike(tree, one.from, other.from, 0, 0, i)
  climb_alike(tree, one.to, other.to, 0, 0, min(j, n))
  if n <= j {
    // The other path would climb from the shared frame back to one at or below it.
    never_descends(tree, other.from, i, m, one.to, n, j)
  } else {
    // Above the shared frame, the other path's chains would be the same.
    steps = min(m - i, n - j)
    climb_alike(tree, other.from, other.to, i, j, steps)
    if i + steps < m {
      never_descends(tree, other.from, i + steps, m, other.to, n, n)
    }

    if j + steps < n {
      never_descends(tree, other.to, j + steps, n, other.from, m, m)
    }
  }
}

// Two chains that share a frame share those above it.
proof fn climb_alike(tree: Tree, a: [Name], b: [Name], i: Int, j: Int, steps: Int) {
  require tree.is_chain(a), tree.is_chain(b), 0 <= steps
  require 0 <= i < a.size - steps, 0 <= j < b.size - steps, a[i] == b[j]
  claim every k in i..=i + steps { a[k] == b[k - i + j] }
  claim a[i + steps] == b[j + steps]

  if steps > 0 { climb_alike(tree, a, b, i, j, steps - 1) }
}

// A sample leaves a notice true, unless it gives one of its two roots a parent, spoils its time on
// a link of its path, or is one that it waits for.
pub proof fn notice_survives_sample(
  before: Tree,
  update: Update,
  after: Tree,
  seen: Sample,
  from: Name,
  to: Name,
  missing: Missing,
) {
  require has_taken(before, update, after)
  require is_outcome(before, seen, from, to, :missing(missing))
  require match missing {
    :unlinked(from_root, to_root) => from_root != update.child and to_root != update.child
    :no_sample(..) if is_spoiled(before, update, after, seen.time) =>
      after.is_under(from, update.child) == after.is_under(to, update.child)
    :no_sample(awaited, _, _, _) => awaited != update.child or update.sample.time < seen.time
  }

  claim is_outcome(after, seen, from, to, :missing(missing))

  prove every path: Path {
    if is_path(before, path, from, to) and is_outcome_along(before, path, seen, :missing(missing)) {
      is_path(after, path, from, to) and is_outcome_along(after, path, seen, :missing(missing))
    }
  } by {
    prove is_path(after, path, from, to)
    if missing is :no_sample(..) {
      if is_spoiled(before, update, after, seen.time) or not before.links.has(update.child) {
        parts_the_ends(after, path, from, to, update.child)
        prove not path.crosses(update.child)  // It's above both ends or neither, or it's new.
        ignores_other_links(before, update, after, path, seen.time, missing)
      } else {
        only_catches_up(before, update, after, seen.time)
        prove is_missing_from(after, path, seen.time, missing)
      }
    }
  }
}

// The update drops its link's samples around that time, or leaves it in a gap.
pub spec fn is_spoiled(before: Tree, update: Update, after: Tree, time: Time) -> Bool {
  (before.oldest_time(update.child) is some(from)
      and after.oldest_time(update.child) is some(to)
      and from <= time < to)
    or (before.gap_start(update) is some(last) and last < time < update.sample.time)
}

proof fn ignores_other_links(
  before: Tree,
  update: Update,
  after: Tree,
  path: Path,
  time: Time,
  missing: Missing,
) {
  require has_taken(before, update, after), not path.crosses(update.child)
  require missing is :no_sample(..), is_missing_from(before, path, time, missing)
  claim is_missing_from(after, path, time, missing)

  prove every frame: Name {
    every lack: Lack {
      frame == update.child
        or has_lack(after, frame, time, lack) == has_lack(before, frame, time, lack)
    }
  }
}

// Otherwise, all that a sample does at some time is to end its own link's lateness.
proof fn only_catches_up(before: Tree, update: Update, after: Tree, time: Time) {
  require has_taken(before, update, after), before.links.has(update.child)
  require not is_spoiled(before, update, after, time)
  claim every frame: Name {
    after.links.get(frame)?.parent == before.links.get(frame)?.parent
      and after.links.has(frame) == before.links.has(frame)
  }

  claim every frame: Name {
    has_lack(after, frame, time, :too_old) == has_lack(before, frame, time, :too_old)
  }

  claim every frame: Name {
    has_lack(after, frame, time, :gap) == has_lack(before, frame, time, :gap)
  }

  claim every frame: Name {
    has_lack(after, frame, time, :late)
      == (has_lack(before, frame, time, :late)
        and (frame != update.child or update.sample.time < time))
  }
}

// A link on a path is above just one of its ends.
proof fn parts_the_ends(tree: Tree, path: Path, from: Name, to: Name, child: Name) {
  require is_path(tree, path, from, to), path.from.last() == path.to.last()
  claim if path.crosses(child) { tree.is_under(from, child) != tree.is_under(to, child) }

  (m, n) = (path.from.size - 1, path.to.size - 1)
  is_under_along(tree, path.from, m, child)
  is_under_along(tree, path.to, n, child)
  prove every i in 0..m { not tree.is_under(path.from[m], path.from[i]) } by {
    ends_under_none(tree, path.from, i)
  }

  prove every k in 0..n { not tree.is_under(path.to[n], path.to[k]) } by {
    ends_under_none(tree, path.to, k)
  }

  // If the two chains met below the top, they would share their last link.
  prove every i in 0..m {
    every k in 0..n { path.from[i] != path.to[k] }
  } by {
    if path.from[i] == path.to[k] {
      steps = min(m - i, n - k)
      climb_alike(tree, path.from, path.to, i, k, steps)
    }
  }
}

// When the link that a notice names catches up, the next late one above it takes its place.
pub proof fn moves_up(
  before: Tree,
  update: Update,
  after: Tree,
  seen: Sample,
  from: Name,
  to: Name,
  parent: Name,
  top: Name,
  next: Missing,
) {
  require has_taken(before, update, after), not is_spoiled(before, update, after, seen.time)
  require is_outcome(before, seen, from, to, :missing(:no_sample(update.child, parent, :late, top)))
  require seen.time <= update.sample.time
  require is_next_late(after, parent, top, seen.time, next)
  claim is_outcome(after, seen, from, to, :missing(next))

  prove every path: Path {
    if is_path(before, path, from, to)
        and is_missing_from(before, path, seen.time, :no_sample(update.child, parent, :late, top)) {
      is_path(after, path, from, to) and is_outcome_along(after, path, seen, :missing(next))
    }
  } by {
    only_catches_up(before, update, after, seen.time)
    prove is_path(after, path, from, to)
    if is_first_with(before, path.from, seen.time, :late, update.child) {
      moves_up_a_chain(before, update, after, seen.time, path.from, parent, top, next)
    } else {
      moves_up_a_chain(before, update, after, seen.time, path.to, parent, top, next)
    }
  }
}

proof fn moves_up_a_chain(
  before: Tree,
  update: Update,
  after: Tree,
  time: Time,
  chain: [Name],
  parent: Name,
  top: Name,
  next: Missing,
) {
  require has_taken(before, update, after), not is_spoiled(before, update, after, time)
  require time <= update.sample.time, is_first_with(before, chain, time, :late, update.child)
  require after.is_chain(chain), chain.last() == top, after.links[update.child].parent == parent
  require is_next_late(after, parent, top, time, next)
  claim next is :no_sample(late, _, _, _) and is_first_with(after, chain, time, :late, late)

  :no_sample(found, _, _, _) = next else return
  prove every at in 0..chain.size - 1 {
    if chain[at] == update.child
        and every i in 0..at { not has_lack(before, chain[i], time, :late) } {
      is_first_with(after, chain, time, :late, found)
    }
  } by {
    rest = chain[at + 1..]
    prove is_first_with(after, rest, time, :late, found)
  }
}

// A new link that doesn't join a notice's two trees gives one of them a new root.
pub proof fn gets_a_new_root(
  before: Tree,
  update: Update,
  after: Tree,
  seen: Sample,
  from: Name,
  to: Name,
  a: Name,
  b: Name,
  root: Name,
) {
  require has_taken(before, update, after), after.has_root(update.child, root)
  require is_outcome(before, seen, from, to, :missing(:unlinked(a, b))), root != a, root != b
  claim if a == update.child {
    is_outcome(after, seen, from, to, :missing(:unlinked(root, b)))
  }

  claim if b == update.child {
    is_outcome(after, seen, from, to, :missing(:unlinked(a, root)))
  }

  if a == update.child or b == update.child {
    climbs_on(before, update, after, from, a, root)
    climbs_on(before, update, after, to, b, root)
    are_unlinked(after, seen, from, to)
  }
}

proof fn climbs_on(
  before: Tree,
  update: Update,
  after: Tree,
  frame: Name,
  old_root: Name,
  root: Name,
) {
  require has_taken(before, update, after), after.has_root(update.child, root)
  require before.has_root(frame, old_root)
  claim after.has_root(frame, if old_root == update.child { root } else { old_root })

  prove every start: [Name] {
    if before.is_chain(start) { after.is_chain(start) }
  }

  prove every start: [Name] {
    every rest: [Name] {
      if after.is_chain(start)
          and start[0] == frame
          and start.last() == update.child
          and after.is_chain(rest)
          and rest[0] == update.child
          and rest.last() == root {
        after.has_root(frame, root)
      }
    }
  } by {
    whole = start + rest[1..]
    is_short(after, whole)
  }
}

proof fn are_unlinked(tree: Tree, seen: Sample, from: Name, to: Name) {
  claim every a: Name {
    every b: Name {
      if tree.has_root(from, a) and tree.has_root(to, b) and a != b {
        is_outcome(tree, seen, from, to, :missing(:unlinked(a, b)))
      }
    }
  } by {
    prove every up: [Name] {
      every down: [Name] {
        if tree.is_chain(up)
            and up[0] == from
            and up.last() == a
            and tree.is_chain(down)
            and down[0] == to
            and down.last() == b {
          is_outcome(tree, seen, from, to, :missing(:unlinked(a, b)))
        }
      }
    } by {
      prove is_path(tree, Path { from: up, to: down }, from, to)
    }
  }
}

// A link's new longest gap leaves a notice that could wait true, unless it's shorter and the link
// then has a gap at the sighting's time.
pub proof fn notice_survives_max_gap(
  before: Tree,
  child: Name,
  max_gap: Span,
  after: Tree,
  seen: Sample,
  from: Name,
  to: Name,
  missing: Missing,
) {
  require has_new_max_gap(before, child, max_gap, after)
  require is_outcome(before, seen, from, to, :missing(missing)), missing.may_arrive()
  require max_gap >= before.links[child].history.max_gap
    or after.links[child].history.lack_at(seen.time) != :gap
  claim is_outcome(after, seen, from, to, :missing(missing))

  prove every frame: Name {
    after.links.get(frame)?.parent == before.links.get(frame)?.parent
      and after.links.has(frame) == before.links.has(frame)
  }

  prove every frame: Name {
    has_lack(after, frame, seen.time, :too_old) == has_lack(before, frame, seen.time, :too_old)
  }

  prove every frame: Name {
    if has_lack(after, frame, seen.time, :gap) { has_lack(before, frame, seen.time, :gap) }
  }

  prove every frame: Name {
    has_lack(after, frame, seen.time, :late) == has_lack(before, frame, seen.time, :late)
  }

  prove every path: Path {
    if is_path(before, path, from, to) { is_path(after, path, from, to) }
  }

  prove every path: Path {
    if is_path(before, path, from, to) and is_outcome_along(before, path, seen, :missing(missing)) {
      is_outcome_along(after, path, seen, :missing(missing))
    }
  }
}
