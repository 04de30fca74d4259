// The nodes that a split is asked for.
import ./nodes { Node }

internal data Outputs { position: Size, colors: List<Size>, cut_out: Size? }

// The ones that the pixel program has to work out.
internal fn Outputs.for_pixel(self) -> List<Size> {
  claim every id: Size { result.has(id) == @is_for_pixel(id) }

  var ids = copy @colors
  if @cut_out is some(id) { ids.push(id) }
  ids
}

internal spec fn Outputs.is_for_pixel(self, id: Size) -> Bool { @colors.has(id) or @cut_out == id }

internal spec fn Outputs.has(self, id: Size) -> Bool { @position == id or @is_for_pixel(id) }

// Each is one of these nodes, and a vertex can work out the position.
internal spec fn Outputs.are_in(self, nodes: [Node]) -> Bool {
  @position < nodes.size and not nodes[@position].is_pixel_only and every id: Size {
    if @is_for_pixel(id) { id < nodes.size }
  }
}
