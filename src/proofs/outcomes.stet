// Why a conversion has only one outcome, and which changes to a link leave it alone.
part of convert

proof fn paths_agree(tree: Tree, from: Name, to: Name) {
  claim every one: Path {
    every other: Path {
      if is_path(tree, one, from, to) and is_path(tree, other, from, to) { identical(one, other) }
    }
  } by {
    has_one_path(tree, from, to, one, other)
  }
}

proof fn has_one_path(tree: Tree, from: Name, to: Name, one: Path, other: Path) {
  require is_path(tree, one, from, to), is_path(tree, other, from, to)
  claim identical(one, other)

  ends_where_they_meet(tree, from, to, one, other)
  ends_where_they_meet(tree, from, to, other, one)
  ends_where_they_meet(tree, to, from, flipped(one), flipped(other))
  ends_where_they_meet(tree, to, from, flipped(other), flipped(one))
  climb_alike(tree, one.from, other.from, 0, 0, one.from.size - 1)
  climb_alike(tree, one.to, other.to, 0, 0, one.to.size - 1)
}

spec fn flipped(path: Path) -> Path { Path { from: path.to, to: path.from } }

proof fn ends_where_they_meet(tree: Tree, from: Name, to: Name, one: Path, other: Path) {
  require is_path(tree, one, from, to), is_path(tree, other, from, to)
  claim other.from.size <= one.from.size

  (i, j) = (one.from.size - 1, one.to.size - 1)
  (m, n) = (other.from.size - 1, other.to.size - 1)
  if m <= i { return }
  climb_alike(tree, one.from, other.from, 0, 0, i)
  climb_alike(tree, one.to, other.to, 0, 0, min(j, n))
  if n <= j {
    // The other path would climb from the shared frame back to one at or below it.
    never_descends(tree, other.from, i, m, one.to, n, j)
  } else {
    // Above the shared frame, the other path's chains would be the same.
    steps = min(m - i, n - j)
    climb_alike(tree, other.from, other.to, i, j, steps)
    if i + steps < m {
      never_descends(tree, other.from, i + steps, m, other.to, n, n)
    }

    if j + steps < n {
      never_descends(tree, other.to, j + steps, n, other.from, m, m)
    }
  }
}

// Two chains that share a frame share those above it.
proof fn climb_alike(tree: Tree, a: [Name], b: [Name], i: Int, j: Int, steps: Int) {
  require tree.is_chain(a), tree.is_chain(b), 0 <= steps
  require 0 <= i < a.size - steps, 0 <= j < b.size - steps, a[i] == b[j]
  claim every k in i..=i + steps { a[k] == b[k - i + j] }
  claim a[i + steps] == b[j + steps]

  if steps > 0 { climb_alike(tree, a, b, i, j, steps - 1) }
}

// Another sample for a link leaves a notice true, unless it's one that the notice waits for, it
// pushes out those around the sighting's time, or it leaves that time in a gap.
pub proof fn stays_missing(
  before: Tree,
  update: Update,
  after: Tree,
  seen: Sample,
  from: Name,
  to: Name,
  missing: Missing,
) {
  require has_taken(before, update, after), before.links.has(update.child)
  require is_outcome(before, seen, from, to, :missing(missing))
  require not (before.links[update.child].history.oldest().time
    <= seen.time
    < after.links[update.child].history.oldest().time)
  require not (before.gap_start(update) is some(last) and last < seen.time < update.sample.time)
  require not (seen.time <= update.sample.time
    and missing is :no_sample(awaited, _, _)
    and awaited == update.child)
  claim is_outcome(after, seen, from, to, :missing(missing))

  prove every frame: Name {
    after.links.get(frame)?.parent == before.links.get(frame)?.parent
      and after.links.has(frame) == before.links.has(frame)
  }

  prove every frame: Name {
    has_lack(after, frame, seen.time, :too_old) == has_lack(before, frame, seen.time, :too_old)
  }

  prove every frame: Name {
    has_lack(after, frame, seen.time, :gap) == has_lack(before, frame, seen.time, :gap)
  }

  prove every frame: Name {
    if has_lack(after, frame, seen.time, :late) { has_lack(before, frame, seen.time, :late) }
  }

  prove if missing is :no_sample(child, _, lack) { has_lack(after, child, seen.time, lack) }
  prove every path: Path {
    if is_path(before, path, from, to) { is_path(after, path, from, to) }
  }

  prove every path: Path {
    if is_path(before, path, from, to) and is_outcome_along(before, path, seen, :missing(missing)) {
      is_outcome_along(after, path, seen, :missing(missing))
    }
  }
}

// A link's new longest gap leaves a notice that could wait true, unless it's shorter and the link
// then has a gap at the sighting's time.
pub proof fn stays_waiting(
  before: Tree,
  child: Name,
  max_gap: Int,
  after: Tree,
  seen: Sample,
  from: Name,
  to: Name,
  missing: Missing,
) {
  require has_new_max_gap(before, child, max_gap, after)
  require is_outcome(before, seen, from, to, :missing(missing)), missing.may_arrive()
  require max_gap >= before.links[child].history.max_gap
    or after.links[child].history.lack_at(seen.time) != :gap
  claim is_outcome(after, seen, from, to, :missing(missing))

  prove every frame: Name {
    after.links.get(frame)?.parent == before.links.get(frame)?.parent
      and after.links.has(frame) == before.links.has(frame)
  }

  prove every frame: Name {
    has_lack(after, frame, seen.time, :too_old) == has_lack(before, frame, seen.time, :too_old)
  }

  prove every frame: Name {
    if has_lack(after, frame, seen.time, :gap) { has_lack(before, frame, seen.time, :gap) }
  }

  prove every frame: Name {
    has_lack(after, frame, seen.time, :late) == has_lack(before, frame, seen.time, :late)
  }

  prove every path: Path {
    if is_path(before, path, from, to) { is_path(after, path, from, to) }
  }

  prove every path: Path {
    if is_path(before, path, from, to) and is_outcome_along(before, path, seen, :missing(missing)) {
      is_outcome_along(after, path, seen, :missing(missing))
    }
  }
}
