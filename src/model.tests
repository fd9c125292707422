// A slow, plain version of the rules, which calls nothing of the broker's. Each link is a hinge
// about one axis, so it needs no quaternions: it interpolates an angle, and turns points by it.

pub type Point = [F64; 3]

pub data Placement { offset: Point, axis: Int, degrees: F64 }

pub data Report { child: Text, parent: Text, is_fixed: Bool, time: Int, placement: Placement }

// Every accepted report of every link, in the order that they came.
pub data Cell { reports: List<Report> = [] }

// A link on a path, and whether it's crossed from the child to the parent.
data Hop { child: Text, parent: Text, is_upward: Bool }

fn turned(point: Point, axis: Int, degrees: F64) -> Point {
  (u, v) = ((axis + 1) % 3, (axis + 2) % 3)
  angle = degrees.to_radians()
  var moved = point
  moved[u] = point[u] * angle.cos() - point[v] * angle.sin()
  moved[v] = point[u] * angle.sin() + point[v] * angle.cos()
  moved
}

fn plus(a: Point, scale: F64, b: Point) -> Point {
  [a[0] + scale * b[0], a[1] + scale * b[1], a[2] + scale * b[2]]
}

pub fn Placement.outward(self, point: Point) -> Point {
  plus(turned(point, @axis, @degrees), 1.0, @offset)
}

fn Placement.inward(self, point: Point) -> Point {
  turned(plus(point, -1.0, @offset), @axis, -@degrees)
}

// Searches along links in both directions.
fn Cell.path(self, from: Str, to: Str, visited: List<Text> = []) -> List<Hop>? {
  if from == to { return [] }
  for report in @reports {
    if from != report.child and from != report.parent { continue }
    is_upward = from == report.child
    next = if is_upward { report.parent } else { report.child }
    if visited.has(next) { continue }
    if @path(next, to, visited + [Text(from)]) is some(rest) {
      return [Hop { child: report.child, parent: report.parent, is_upward }] + rest
    }
  }

  none
}

fn Cell.root(self, frame: Str) -> Text {
  if @reports.first_where(it => it.child == frame) is some(up) { @root(up.parent) } else { frame }
}

// Returns the line that the report should get in reply.
pub fn Cell.report(edit self, report: Report) -> Text {
  if @reports.last_where(it => it.child == report.child) is some(last) {
    if last.parent != report.parent { return "error has_parent {last.parent}\n" }
    if last.is_fixed and not report.is_fixed { return "error is_fixed\n" }
    if report.is_fixed and not last.is_fixed { return "error is_moving\n" }
    if last == report { return "ok\n" }
    if last.time >= report.time { return "error out_of_order\n" }
  } else if @path(report.child, report.parent) is not none {
    return "error forms_loop\n"
  }

  @reports.push(report)
  "ok\n"
}

pub fn Cell.unlink(edit self, child: Str) -> Bool {
  had_link = @reports.any(it => it.child == child)
  @reports.retain(it => it.child != child)
  had_link
}

fn Cell.placement(self, child: Str, time: Int) -> Placement? {
  before = try @reports.last_where(it => it.child == child and it.time <= time)
  if before.is_fixed or before.time == time { return before.placement }
  after = try @reports.first_where(it => it.child == child and it.time > time)
  share = F64(time - before.time) / F64(after.time - before.time)
  (a, b) = (before.placement, after.placement)
  Placement {
    offset: plus(a.offset, share, plus(b.offset, -1.0, a.offset)),
    axis: a.axis,
    degrees: a.degrees + share * (b.degrees - a.degrees),
  }
}

// Returns each way that a notice could truthfully end. There's none if the path is complete.
pub fn Cell.notices(self, from: Str, to: Str, time: Int) -> List<Text> {
  hops = @path(from, to) else return ["unlinked {@root(from)} {@root(to)}"]
  hops.filter(hop => @placement(hop.child, time) is none).map(hop => {
    has_earlier = @reports.any(it => it.child == hop.child and it.time < time)
    "{if has_earlier { "late" } else { "too_old" }} {hop.child} {hop.parent}"
  })
}

pub fn Cell.carry(self, point: Point, from: Str, to: Str, time: Int) -> Point {
  var moved = point
  for hop in @path(from, to) else panic("no path") {
    placement = @placement(hop.child, time) else panic("no sample")
    moved = if hop.is_upward { placement.outward(moved) } else { placement.inward(moved) }
  }

  moved
}
