fn step(id: Int, on_pass: Tree = :end, on_fail: Tree = :end) -> Tree {
  Tree.fork(CheckId(id), on_pass, on_fail)
}

test "each edit changes only the place that the trail leads to" {
  tree = step(0, step(1), step(2, step(3), step(4)))
  trail = [Reading { check: CheckId(0), outcome: :failed }]
  expect tree.edited(trail, :insert(CheckId(5)))
    == step(0, step(1), step(5, step(2, step(3), step(4))))
  expect tree.edited(trail, :keep_only(:passed)) == step(0, step(1), step(3))
  expect tree.edited(trail, :keep_only(:failed)) == step(0, step(1), step(4))
  expect tree.edited(trail, :swap_branches) == step(0, step(1), step(2, step(4), step(3)))
  expect tree.edited(trail, :clear) == step(0, step(1))
}
