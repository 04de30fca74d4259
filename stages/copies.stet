// Follows the numbers that don't vary through the steps that only copy them.
//
// Interpolation may round even a number that's the same at every corner, so a value that may have
// such a copy in it is never carried.
import ./nodes { Kind, Node }
import ./types { Type }

// Has a bit for each component of a value, with a matrix's in column order.
internal type Components = u16

internal fn all_components(type: Type) -> Components { u16((1 << type.components()) - 1) }

// Which components of a step's result may be copies, given the ones of its operands that may be.
internal fn copies_after(earlier: [Node], kind: Kind, type: Type, operands: [Size]) -> Components {
  match (kind, operands) {
    (:apply(:choose), [_, first, second]) => earlier[first].copies | earlier[second].copies
    (:apply(:join | :matrix), _) => {
      var copies = u16(0)
      for id in reverse operands {
        copies = (copies << earlier[id].type.components()) | earlier[id].copies
      }

      copies
    }
    (:swizzle(components), [id]) => picked(earlier[id], type, (_, row) => (0, components[row]))
    (:column(index), [id]) => picked(earlier[id], type, (_, row) => (index, row))
    (:upper_left, [id]) => picked(earlier[id], type, (column, row) => (column, row))
    (:apply(:transpose), [id]) => picked(earlier[id], type, (column, row) => (row, column))
    else => 0
  }
}

// `origin` takes a column and a row of the result, and says which ones of the source it comes from.
fn picked(source: Node, type: Type, origin: fn(Int, Int) -> (Int, Int)) -> Components {
  var copies = u16(0)
  for at in 0..type.components() {
    (column, row) = origin(at / type.rows, at % type.rows)
    copies |= ((source.copies >> (column * source.type.rows + row)) & 1) << at
  }

  copies
}
