// Follows the numbers that don't vary through the steps that only copy them.
//
// Interpolation may round even a number that's the same at every corner, so a value that may have
// such a copy in it is never carried.
import ./nodes { Kind, Node }
import ./types { Type }

// Has a bit for each component of a value, with a matrix's in column order.
internal type ComponentMask = u16

internal fn full_mask(type: Type) -> ComponentMask { u16((1 << type.components()) - 1) }

// Which components of a step's result may be copies, going by those of its operands.
internal fn copies_after(
  earlier: [Node],
  kind: Kind,
  type: Type,
  operands: [Size],
) -> ComponentMask {
  match (kind, operands) {
    (:apply(:choose), [_, first, second]) => earlier[first].copies | earlier[second].copies
    (:apply(:join | :matrix), _) => {
      var copies = u16(0)
      for id in reverse operands {
        copies = (copies << earlier[id].type.components()) | earlier[id].copies
      }

      copies
    }
    (:swizzle(indexes), [id]) => picked(earlier[id], type, (_, row) => (0, indexes[row]))
    (:column(index), [id]) => picked(earlier[id], type, (_, row) => (index, row))
    (:upper_left, [id]) => picked(earlier[id], type, (column, row) => (column, row))
    (:apply(:transpose), [id]) => picked(earlier[id], type, (column, row) => (row, column))
    else => 0
  }
}

// `origin` takes a column and a row of the result, and says which ones of the source it comes from.
fn picked(source: Node, type: Type, origin: fn(Int, Int) -> (Int, Int)) -> ComponentMask {
  var copies = u16(0)
  for at in 0..type.components() {
    (column, row) = origin(at / type.rows, at % type.rows)
    copies |= ((source.copies >> (column * source.type.rows + row)) & 1) << at
  }

  copies
}
