// Writes the two programs in GLSL ES 3.00.
//
// Each calculation gets a variable of its own, so the text grows only as fast as the graph does,
// however much of that is shared.
import ./inputs { Input, attribute_identifier, setting_identifier }
import ./nodes { Node }
import ./operations { Operation }
import ./packing { Layout, lanes_per_slot }
import ./placement { Placement }
import ./types { Type, vector_of }

// A setting that both programs declare has to have the same precision in each.
const header = "#version 300 es\nprecision highp float;\n\n"

internal fn vertex_program(
  nodes: [Node],
  placement: Placement,
  layout: Layout,
  inputs: [Input],
  position: Size,
) -> Text {
  proved require placement.is_packed_in(layout, nodes)

  var text: Text = header
  for input in inputs {
    if input.kind is :attribute(location) {
      text.add("layout(location = {location}) in {input.type.glsl} {input.identifier};\n")
    }
  }

  declare_settings(edit text, nodes, placement.in_vertex)
  declare_slots(edit text, "out", layout)

  text.add("\nvoid main() \{\n")
  for id in 0..nodes.size {
    if placement.in_vertex[id] { calculate(edit text, nodes, id) }
  }

  text.add("  gl_Position = {name_of(nodes, position)};\n")
  for slot in 0..layout.slot_count() {
    text.add("  slot{slot} = {slot_contents(nodes, placement.carried, layout, slot)};\n")
  }

  text + "}\n"
}

internal fn pixel_program(
  nodes: [Node],
  placement: Placement,
  layout: Layout,
  colors: [Size],
  cut_out: Size?,
) -> Text {
  proved require placement.is_packed_in(layout, nodes)

  var text: Text = header
  declare_settings(edit text, nodes, placement.in_pixel)
  declare_slots(edit text, "in", layout)
  for target in 0..colors.size {
    text.add("layout(location = {target}) out vec4 color{target};\n")
  }

  text.add("\nvoid main() \{\n")
  for value, id in placement.carried {
    define(edit text, nodes, id, unpacked(layout, value, nodes[id].type))
  }

  carried = Set.of(placement.carried)
  for id in 0..nodes.size {
    if placement.in_pixel[id] and not carried.has(id) { calculate(edit text, nodes, id) }
  }

  // This follows every calculation, since once a pixel is dropped, GLSL leaves its neighbors'
  // derivatives and texture levels undefined.
  if cut_out is some(id) { text.add("  if ({name_of(nodes, id)}) discard;\n") }
  for target, id in colors { text.add("  color{target} = {name_of(nodes, id)};\n") }
  text + "}\n"
}

fn declare_settings(edit text: Text, nodes: [Node], is_used: [Bool]) {
  for id, node in nodes {
    if is_used[id] and node.kind is :setting(name) {
      // The default precision for floats doesn't cover samplers.
      precision = if node.type.is_texture() { "highp " } else { "" }
      text.add("uniform {precision}{node.type.glsl} {setting_identifier(name)};\n")
    }
  }
}

fn declare_slots(edit text: Text, direction: Str, layout: Layout) {
  for slot in 0..layout.slot_count() { text.add("{direction} vec4 slot{slot};\n") }
}

fn define(edit text: Text, nodes: [Node], id: Size, expression: Str) {
  text.add("  {nodes[id].type.glsl} {name_of(nodes, id)} = {expression};\n")
}

// Adds the line that works a node out, if it needs one.
fn calculate(edit text: Text, nodes: [Node], id: Size) {
  node = nodes[id]
  names = node.operands.map(operand => name_of(nodes, operand))
  expression = match node.kind {
    :number(_) | :truth(_) | :attribute(_, _) | :setting(_) => return
    :pixel_position | :front_facing => return
    :per_vertex | :per_pixel => names[0]
    :swizzle(indexes) => "{names[0]}.{indexes.map(at => "xyzw"[at..=at]).join("")}"
    :column(index) => "{names[0]}[{index}]"
    :upper_left => call(node.type.glsl, names)
    :apply(operation) if operation.is_by_component() => {
      // GLSL lets a float stand for a vector in only some positions of some functions.
      spread = node.operands.map(operand => name_as(node.type, nodes, operand))
      application(operation, node.type, spread)
    }
    :apply(operation) => application(operation, node.type, names)
  }

  define(edit text, nodes, id, expression)
}

fn application(operation: Operation, result: Type, operands: [Text]) -> Text {
  match operation {
    :add => operands.join(" + ")
    :subtract => operands.join(" - ")
    :multiply => operands.join(" * ")
    :divide => operands.join(" / ")
    :negate => "-{operands[0]}"
    :less => operands.join(" < ")
    :less_or_equal => operands.join(" <= ")
    :greater => operands.join(" > ")
    :greater_or_equal => operands.join(" >= ")
    :equal => operands.join(" == ")
    :unequal => operands.join(" != ")
    :and => operands.join(" && ")
    :or => operands.join(" || ")
    :not => "!{operands[0]}"
    :join | :matrix => call(result.glsl, operands)
    :atan2 => call("atan", operands)
    :sample => call("texture", operands)
    :sample_level => call("textureLod", operands)
    :dx => call("dFdx", operands)
    :dy => call("dFdy", operands)

    // Both sides are already worked out, so no derivative or texture level is taken in a branch.
    :choose => "{operands[0]} ? {operands[1]} : {operands[2]}"
    else => call(operation.name, operands)
  }
}

fn call(function: Str, arguments: [Text]) -> Text { "{function}({arguments.join(", ")})" }

fn name_of(nodes: [Node], id: Size) -> Text {
  match nodes[id].kind {
    :number(bits) => literal(F32.from_bits(bits))
    :truth(is_true) => "{is_true}"
    :attribute(name, _) => attribute_identifier(name)
    :setting(name) => setting_identifier(name)
    :pixel_position => "gl_FragCoord"
    :front_facing => "gl_FrontFacing"
    else => "t{id}"
  }
}

fn name_as(type: Type, nodes: [Node], id: Size) -> Text {
  name = name_of(nodes, id)
  if nodes[id].type == type { name } else { call(type.glsl, [name]) }
}

// Digits alone would make an int, and a bare minus sign could join another to make "--".
fn literal(number: F32) -> Text {
  digits = "{number.abs()}"
  float = if digits.has('.') or digits.has('e') { digits } else { "{digits}.0" }
  if number.bits() == number.abs().bits() { float } else { "(-{float})" }
}

// One component of a float, a vector, a matrix's column or a slot, which has `size` of them.
data Part { source: Text, size: Size, index: Size }

// What the vertex program writes to a slot.
fn slot_contents(nodes: [Node], carried: [Size], layout: Layout, slot: Size) -> Text {
  gather(:vec4, List.filled_by(lanes_per_slot, offset => {
    held = layout.lanes.get(slot * lanes_per_slot + offset)
      else return Part { source: "0.0", size: 1, index: 0 }  // The last slot may not be full.
    id = carried[held.value]
    type = nodes[id].type
    column = if type.is_matrix() { "[{held.index / type.rows}]" } else { "" }
    Part { source: name_of(nodes, id) + column, size: type.rows, index: held.index % type.rows }
  }))
}

// How the pixel program reads one of the layout's values back.
fn unpacked(layout: Layout, value: Size, type: Type) -> Text {
  gather(type, List.filled_by(layout.sizes[value], index => {
    lane = layout.starts[value] + index
    Part {
      source: "slot{lane / lanes_per_slot}",
      size: lanes_per_slot,
      index: lane % lanes_per_slot,
    }
  }))
}

// Builds a value from parts that are in order within each source, as in `vec3(slot0.w, slot1.xy)`.
fn gather(type: Type, parts: [Part]) -> Text {
  var pieces = List<Text>(), start = 0
  for at, part in parts {
    if parts.get(at + 1) == Part { ..part, index: part.index + 1 } { continue }
    letters = "xyzw"[parts[start].index..=part.index]
    pieces.push(if letters.size == part.size { part.source } else { "{part.source}.{letters}" })
    start = at + 1
  }

  // A mat2 can be all of one slot, and still has to be converted.
  if type.is_vector() and pieces is [only] { only } else { call(type.glsl, pieces) }
}
