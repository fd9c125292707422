// A slow, plain version of the rules, which calls nothing of the broker's. It needs no quaternions,
// since it keeps a rotation as the three directions that the axes are turned to.

pub type Point = [F64; 3]

pub data Placement { offset: Point, axes: [Point; 3] }

const unturned: [Point; 3] = [[1.0, 0.0, 0.0], [0.0, 1.0, 0.0], [0.0, 0.0, 1.0]]

pub data Report { child: Text, parent: Text, is_fixed: Bool, time: Int, placement: Placement }

// Every accepted report of every link, in the order that they came, and each child's latest
// accepted `maxgap`.
pub data Cell { max_gap: Int, reports: List<Report> = [], spans: Map<Text, Int> = Map() }

// A link on a path, and whether it's crossed from the child to the parent.
data Hop { child: Text, parent: Text, is_upward: Bool }

fn plus(a: Point, scale: F64, b: Point) -> Point {
  [a[0] + scale * b[0], a[1] + scale * b[1], a[2] + scale * b[2]]
}

fn scaled(point: Point, scale: F64) -> Point { plus([0.0; 3], scale, point) }

fn dot(a: Point, b: Point) -> F64 { a[0] * b[0] + a[1] * b[1] + a[2] * b[2] }

fn cross(a: Point, b: Point) -> Point {
  [a[1] * b[2] - a[2] * b[1], a[2] * b[0] - a[0] * b[2], a[0] * b[1] - a[1] * b[0]]
}

// Rodrigues' formula. The hinge has a length of 1.
fn turned(axes: [Point; 3], hinge: Point, angle: F64) -> [Point; 3] {
  var moved = axes
  for i, axis in axes {
    around = plus(scaled(axis, angle.cos()), angle.sin(), cross(hinge, axis))
    moved[i] = plus(around, dot(hinge, axis) * (1.0 - angle.cos()), hinge)
  }

  moved
}

pub fn Placement.new(offset: Point, hinge: Point, angle: F64) -> Placement {
  Placement { offset, axes: turned(unturned, hinge, angle) }
}

pub fn Placement.outward(self, point: Point) -> Point {
  var moved = @offset
  for i, axis in @axes { moved = plus(moved, point[i], axis) }

  moved
}

fn Placement.inward(self, point: Point) -> Point {
  relative = plus(point, -1.0, @offset)
  [dot(@axes[0], relative), dot(@axes[1], relative), dot(@axes[2], relative)]
}

// Finds the one hinge that turns these axes onto the goal's, and turns them part of the way.
fn Placement.toward(self, goal: Placement, share: F64) -> Placement {
  var spin = [0.0; 3], cosine = -0.5
  for i, axis in @axes {
    spin = plus(spin, 0.5, cross(axis, goal.axes[i]))
    cosine += 0.5 * dot(axis, goal.axes[i])
  }

  offset = plus(@offset, share, plus(goal.offset, -1.0, @offset))
  sine = dot(spin, spin).sqrt()
  if sine == 0.0 { return Placement { offset, axes: @axes } }
  Placement { offset, axes: turned(@axes, scaled(spin, 1.0 / sine), share * sine.atan2(cosine)) }
}

// Searches along links in both directions.
fn Cell.path(self, from: Str, to: Str, visited: List<Text> = []) -> List<Hop>? {
  if from == to { return [] }
  for report in @reports {
    if from != report.child and from != report.parent { continue }
    is_upward = from == report.child
    next = if is_upward { report.parent } else { report.child }
    if visited.has(next) { continue }
    if @path(next, to, visited + [Text(from)]) is some(rest) {
      return [Hop { child: report.child, parent: report.parent, is_upward }] + rest
    }
  }

  none
}

fn Cell.root(self, frame: Str) -> Text {
  if @reports.first_where(it => it.child == frame) is some(up) { @root(up.parent) } else { frame }
}

// Returns the line that the report should get in reply.
pub fn Cell.report(edit self, report: Report) -> Text {
  if @reports.last_where(it => it.child == report.child) is some(last) {
    if last.parent != report.parent { return "error has_parent {last.parent}\n" }
    if last.is_fixed and not report.is_fixed { return "error is_fixed\n" }
    if report.is_fixed and not last.is_fixed { return "error is_moving\n" }
    if last == report { return "ok\n" }
    if last.time >= report.time { return "error out_of_order\n" }
  } else if @path(report.child, report.parent) is not none {
    return "error forms_loop\n"
  }

  @reports.push(report)
  "ok\n"
}

// Returns the line that `maxgap` should get in reply.
pub fn Cell.set_span(edit self, child: Str, span: Int) -> Text {
  last = @reports.last_where(it => it.child == child) else return "error no_link\n"
  if last.is_fixed { return "error is_fixed\n" }
  @spans[child] = span
  "ok\n"
}

// Returns the line that `unlink` should get in reply.
pub fn Cell.unlink(edit self, child: Str) -> Text {
  if not @reports.any(it => it.child == child) { return "error no_link\n" }
  @reports.retain(it => it.child != child)
  @spans.swap_remove(child)
  "ok\n"
}

fn Cell.placement(self, child: Str, time: Int) -> Placement? {
  before = try @reports.last_where(it => it.child == child and it.time <= time)
  if before.is_fixed or before.time == time { return before.placement }
  after = try @reports.first_where(it => it.child == child and it.time > time)
  if after.time - before.time > (@spans.get(child) else @max_gap) { return none }
  share = F64(time - before.time) / F64(after.time - before.time)
  before.placement.toward(after.placement, share)
}

// Returns how the notice should end, or none if the path is complete.
pub fn Cell.notice(self, from: Str, to: Str, time: Int) -> Text? {
  hops = @path(from, to) else return "unlinked {@root(from)} {@root(to)}"
  climbs = hops.filter(hop => hop.is_upward) + hops.filter(hop => not hop.is_upward).reversed()
  lacks = climbs.filter(hop => @placement(hop.child, time) is none).map(hop => {
    has_earlier = @reports.any(it => it.child == hop.child and it.time < time)
    has_later = @reports.any(it => it.child == hop.child and it.time > time)
    kind = if not has_earlier { "too_old" } else if has_later { "gap" } else { "late" }
    "{kind} {hop.child} {hop.parent}"
  })

  lacks.first_where(it => it.starts_with("too_old"))
    else lacks.first_where(it => it.starts_with("gap"))
    else lacks.first()
}

pub fn Cell.carry(self, point: Point, from: Str, to: Str, time: Int) -> Point {
  var moved = point
  for hop in @path(from, to) else panic("no path") {
    placement = @placement(hop.child, time) else panic("no sample")
    moved = if hop.is_upward { placement.outward(moved) } else { placement.inward(moved) }
  }

  moved
}
