// Holds a graph's nodes, and each of them just once.
import fnv
import splitmix
import ./nodes { Kind, Node, can_follow, is_well_formed }
import ./types { Type }

// A node's stamp is a hash of its whole expression.
internal type NodeStore {
  internal readonly nodes: List<Node> = [],
  internal readonly stamps: List<u64> = [],
  ids: Map<Node, Size> = Map(),
}
  claim is_well_formed(@nodes) and @stamps.size == @nodes.size
  claim every node, id in @ids { @nodes.get(id) == node }

internal fn NodeStore.new() -> NodeStore {
  claim result.nodes.is_empty()

  NodeStore {}
}

// Finds the node, or adds it, and returns its position.
internal fn NodeStore.intern(
  edit self,
  take kind: Kind,
  type: Type,
  take operands: List<Size>,
) -> Size {
  proved require can_follow(@nodes, kind, type, operands)

  // Whether it's found or added, it's the node that was asked for, and no other one changes.
  claim (old @nodes).is_prefix_of(@nodes)
  claim every id in (old @nodes.size)..@nodes.size { id == result }
  claim @nodes.get(result) is some(found)
    and (found.kind, found.type, found.operands) == (old kind, type, old operands)

  node = Node.after(@nodes, kind, type, operands)
  if @ids.get(node) is some(id) { return id }

  // Each operand is mixed after it's added. Otherwise the stamps of nested steps would just add up,
  // and sin(cos(a)) would have the same one as cos(sin(a)).
  var stamp = splitmix.mix(fnv.hash_64("{node.kind} {type}"))
  for operand in node.operands { stamp = splitmix.mix(stamp +% @stamps[operand]) }

  id = @nodes.size
  @ids[node] = id
  @stamps.push(stamp)
  @nodes.push(node)
  id
}
