// How a graph is stored: a list of nodes, each of which refers to earlier ones by their positions.
import ./copies { ComponentMask, full_mask, copies_after }
import ./operations { Operation }
import ./types { Type }

internal type Kind =
  | number(bits: u32)  // A float can't be a Map's key, and 0.0 has to stay apart from -0.0.
  | truth(Bool)
  | attribute(name: Text, location: Size?)  // The location is the one that the caller gave.
  | setting(name: Text)                     // A texture or a switch is one too.
  | apply(Operation)
  | swizzle(indexes: List<Int>)  // Not letters, since "rgb" is the same step as "xyz".
  | column(index: Int)
  | upper_left
  | pixel_position
  | front_facing
  | per_vertex
  | per_pixel

// How often a value has to be worked out for a pixel to see it, from the rarest to the most often.
pub type Rate =
  | constant
  | draw    // It depends on settings, and is the same all over a triangle.
  | vertex  // Working it out at the corners and interpolating gives the right answer.
  | pixel

internal fn Rate.varies(self) -> Bool { self is :vertex | :pixel }

// A vertex program can work out a value whose rate is `pixel`, for a position or when the caller
// asks, unless the value is also pixel-only.
internal data Node {
  kind: Kind,
  type: Type,
  operands: List<Size>,
  rate: Rate,
  is_pixel_only: Bool,
  copies: ComponentMask,  // Those that may be numbers that don't vary, or copies of them.
}

// Interpolating it gives the right answer, and rounds no number that has to stay exact.
internal fn Node.can_be_carried(self) -> Bool { @rate is :vertex and @copies == 0 }

// Makes the node that would follow `earlier`, and infers how often it varies.
internal fn Node.after(
  earlier: [Node],
  take kind: Kind,
  type: Type,
  take operands: List<Size>,
) -> Node {
  proved require is_well_formed(earlier), can_follow(earlier, kind, type, operands)
  claim result.kind == old kind and result.type == type
  claim result.operands == old operands and has_sound_rate(earlier, result)

  rate = infer_rate(kind, operands.map(id => earlier[id].rate))
  is_pixel_only = kind.is_pixel_only() or operands.any(id => earlier[id].is_pixel_only)
  copies = if rate.varies() { copies_after(earlier, kind, type, operands) } else { full_mask(type) }

  Node { kind, type, operands, rate, is_pixel_only, copies }
}

internal fn Kind.is_pixel_only(self) -> Bool {
  // The other claims rely on this, so it's stated without the table of operations.
  claim result == (self is :pixel_position | :front_facing | :per_pixel | :apply(:dx | :dy))

  self is :pixel_position | :front_facing | :per_pixel
    or (self is :apply(operation) and operation.is_pixel_only)
}

internal fn Kind.is_vertex_only(self) -> Bool { self is :attribute(_, _) | :per_vertex }

// Whether it just moves components around, with no arithmetic.
internal fn Kind.only_rearranges(self) -> Bool {
  self is :swizzle(_) | :column(_) | :upper_left | :apply(:join | :matrix | :transpose)
}

fn infer_rate(kind: Kind, operands: [Rate]) -> Rate {
  match kind {
    :number(_) | :truth(_) => :constant
    :setting(_) => :draw
    :attribute(_, _) | :per_vertex => :vertex
    :pixel_position | :front_facing | :per_pixel => :pixel
    :swizzle(_) | :column(_) | :upper_left => fastest(operands)
    :apply(operation) => {
      rate = fastest(operands)
      is_nonlinear =
        rate is :vertex and not operation.is_linear(operands.map(each => each.varies()))
      if operation.is_pixel_only or is_nonlinear { :pixel } else { rate }
    }
  }
}

fn fastest(rates: [Rate]) -> Rate {
  if rates.has(:pixel) { return :pixel }
  if rates.has(:vertex) { return :vertex }
  if rates.has(:draw) { :draw } else { :constant }
}

// What's true of every node in a graph. The rest of the package is proved from this.
internal spec fn is_well_formed(nodes: [Node]) -> Bool {
  every id, node in nodes {
    (every operand in node.operands { operand < id })
      and has_sound_rate(nodes, node)
      and if node.kind is :attribute(_, _) { node.type.is_numeric() }
  }
}

internal spec fn has_sound_rate(nodes: [Node], node: Node) -> Bool {
  require every operand in node.operands { operand < nodes.size }

  uses_pixel_only = any operand in node.operands { nodes[operand].is_pixel_only }
  node.is_pixel_only == (node.kind.is_pixel_only() or uses_pixel_only) and match node.rate {
    :constant | :draw => not node.is_pixel_only
      and not node.kind.is_vertex_only()
      and every operand in node.operands { nodes[operand].rate is :constant | :draw }
    :vertex => not node.is_pixel_only
      and node.type is not :condition
      and may_be_interpolated(nodes, node)
      and if node.kind.is_vertex_only() { node.copies == 0 }
    :pixel => not node.kind.is_vertex_only()
  }
}

// It's an attribute, or the caller asked for it, or it's linear in operands that each may be
// interpolated or don't vary. stages/linearity.stet shows that `is_linear` deserves its name.
internal spec fn may_be_interpolated(nodes: [Node], node: Node) -> Bool {
  require every operand in node.operands { operand < nodes.size }

  if node.kind is :attribute(_, _) | :per_vertex { return true }
  if any operand in node.operands { nodes[operand].rate is :pixel } { return false }
  if node.kind is :apply(operation) {
    return operation.is_linear(node.operands.map(operand => nodes[operand].rate is :vertex))
  }

  node.kind is :swizzle(_) | :column(_) | :upper_left
}

// What a node of this kind and type needs of its operands.
internal spec fn can_follow(earlier: [Node], kind: Kind, type: Type, operands: [Size]) -> Bool {
  if any operand in operands { operand >= earlier.size } { return false }

  may_be_a_condition = match kind {
    :truth(_) | :setting(_) | :front_facing | :per_pixel => true
    :apply(operation) => operation.compares()
      or every operand in operands { earlier[operand].type is :condition }
    else => false
  }

  (may_be_a_condition or type is not :condition) and match kind {
    :number(_) | :truth(_) | :setting(_) => operands.is_empty()
    :attribute(_, _) => operands.is_empty() and type.is_numeric()
    :per_vertex => every operand in operands { not earlier[operand].is_pixel_only }
    else => true
  }
}
