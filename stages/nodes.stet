// How a graph is stored: a list of nodes, each of which refers to earlier ones by their positions.
import ./operations { Operation }
import ./types { Type }

internal type Kind =
  | number(bits: u32)  // A float can't be a Map's key, and 0.0 has to stay apart from -0.0.
  | attribute(name: Text)
  | setting(name: Text)  // A texture is a setting too.
  | apply(Operation)
  | swizzle(letters: Text)
  | column(index: Int)
  | upper_left

internal data Node { kind: Kind, type: Type, operands: List<Size> }
