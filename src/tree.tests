import ./helpers { sample }

fn Tree.link(edit self, child: Name, parent: Name) -> Refusal? {
  @add_sample(Update { child, parent, motion: :moving, sample: sample(0) })
}

test "a frame keeps its first parent" {
  var tree = Tree(100_000)
  expect tree.link("arm", "floor") is none
  expect tree.link("arm", "floor") is none
  expect tree.link("arm", "wall") == :has_parent("floor")
  expect tree.lineage("arm") == ["arm", "floor"]
}

test "a link that would close a loop of any length is refused" {
  var tree = Tree(100_000)
  expect tree.link("hand", "arm") is none
  expect tree.link("arm", "floor") is none
  expect tree.link("floor", each("floor", "arm", "hand")) == :forms_loop
  expect tree.lineage("hand") == ["hand", "arm", "floor"]
}

test "a full tree refuses only new links" {
  var tree = Tree(100_000)
  for i in 0..256 { expect tree.link("joint{i + 1}", "joint{i}") is none }

  expect tree.link("camera", "joint0") == :too_many_links
  expect tree.link("joint1", "joint0") is none
}

test "an unlinked frame keeps its children, and may take any parent outside them" {
  var tree = Tree(100_000)
  expect tree.link("hand", "arm") is none
  expect tree.link("arm", "floor") is none
  expect tree.unlink("arm") is none
  expect tree.unlink("arm") == :no_link
  expect tree.link("arm", "hand") == :forms_loop
  expect tree.link("floor", "hand") is none
  expect tree.lineage("floor") == ["floor", "hand", "arm"]
}

test "a link has its own longest gap until it's unlinked" {
  var tree = Tree(100_000)
  expect tree.link("belt", "floor") is none
  expect tree.set_max_gap("belt", 7) is none
  expect tree.link("arm", "floor") is none
  expect tree.links.map((_, link) => link.history.max_gap) == [7, 100_000]

  expect tree.unlink("belt") is none
  expect tree.set_max_gap("belt", 7) == :no_link
  expect tree.link("belt", "floor") is none
  expect tree.links["belt"].history.max_gap == 100_000
}
