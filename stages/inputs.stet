// The table of what a caller has to supply.
import ./locations { share_no_location, width_of }
import ./nodes { Node }
import ./types { Type }

// A matrix attribute takes a location for each column, starting with this one.
pub type InputKind = attribute(location: Size) | setting | texture

// `name` is what the caller called it, and `identifier` is what the programs do.
pub data Input { name: Text, identifier: Text, type: Type, kind: InputKind }

// The prefixes keep a caller's names apart from GLSL's own, and from the generated ones.
internal fn attribute_identifier(name: Str) -> Text { "a_{name}" }

internal fn setting_identifier(name: Str) -> Text { "u_{name}" }

// Lists the inputs among the nodes, in the order that they were declared.
internal fn list_inputs(nodes: [Node], locations: [Size?]) -> List<Input> {
  proved require locations.size == nodes.size
  claim is_table_of(result, nodes, locations)
  claim if share_no_location(nodes, locations) { are_apart(result) }

  var inputs = List<Input>()
  for id, node in nodes {
    invariant inputs.size == input_ids(nodes, id).size

    type = node.type
    if node.kind is :attribute(name, _) {
      kind = InputKind.attribute(locations[id] else panic("every attribute has a location"))
      inputs.push(Input { name, identifier: attribute_identifier(name), type, kind })
    } else if node.kind is :setting(name) {
      kind = if type.is_texture() { InputKind.texture } else { InputKind.setting }
      inputs.push(Input { name, identifier: setting_identifier(name), type, kind })
    }
  }

  inputs
}

// There's a row for each input, in order.
internal spec fn is_table_of(inputs: [Input], nodes: [Node], locations: [Size?]) -> Bool {
  require locations.size == nodes.size

  ids = input_ids(nodes, nodes.size)
  inputs.size == ids.size
    and every row, id in ids { describes(inputs[row], nodes[id], locations[id]) }
}

// The attributes, settings and textures among the first `count` nodes.
spec fn input_ids(nodes: [Node], count: Int) -> [Int] {
  require 0 <= count <= nodes.size
  claim every id in result { 0 <= id < count }
  claim every later in 0..result.size {
    every earlier in 0..later { result[earlier] < result[later] }
  }

  if count == 0 { return [] }
  id = count - 1
  earlier = input_ids(nodes, id)
  if nodes[id].kind is :attribute(_, _) | :setting(_) { earlier + [id] } else { earlier }
}

spec fn describes(input: Input, node: Node, location: Size?) -> Bool {
  is_texture = node.type is :texture_2d | :texture_3d | :texture_cube
  input.type == node.type and match input.kind {
    :attribute(first) => node.kind is :attribute(name, _)
      and name == input.name
      and input.identifier == "a_{name}"
      and location == first
    :setting =>
      node.kind == :setting(input.name) and input.identifier == "u_{input.name}" and not is_texture
    :texture =>
      node.kind == :setting(input.name) and input.identifier == "u_{input.name}" and is_texture
  }
}

// Binding one attribute can't disturb another.
internal spec fn are_apart(inputs: [Input]) -> Bool {
  every later in 0..inputs.size {
    every earlier in 0..later {
      if inputs[earlier].kind is :attribute(first) and inputs[later].kind is :attribute(second) {
        first + width_of(inputs[earlier].type) <= second
          or second + width_of(inputs[later].type) <= first
      }
    }
  }
}

// No attribute is bound past the last of this many locations.
internal spec fn are_below(inputs: [Input], count: Int) -> Bool {
  every input in inputs {
    if input.kind is :attribute(first) { first + width_of(input.type) <= count }
  }
}
