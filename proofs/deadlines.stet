// Lemmas for the claims in deadlines.stet.
part of deadlines

proof fn root_is_earliest(tree: Deadlines, node: Int) {
  spec nodes = tree.earliest + tree.by_device

  require 1 <= node < nodes.size

  claim nodes[1] <= nodes[node]

  if node > 1 { root_is_earliest(tree, node / 2) }
}
