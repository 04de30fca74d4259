// The table of what a caller has to supply.
import ./nodes { Node }
import ./placement { Placement }
import ./types { Type }

// A matrix attribute takes a location for each column, starting with this one.
pub type InputKind = attribute(location: Size) | setting | texture

// `name` is what the caller called it, and `identifier` is what the programs do.
pub data Input { name: Text, identifier: Text, type: Type, kind: InputKind }

// The prefixes keep a caller's names apart from GLSL's own, and from the generated ones.
internal fn attribute_identifier(name: Str) -> Text { "a_{name}" }

internal fn setting_identifier(name: Str) -> Text { "u_{name}" }

// Lists the inputs that either program uses, in the order that they were declared.
internal fn list_inputs(nodes: [Node], placement: Placement) -> List<Input> {
  proved require placement.in_vertex.size == nodes.size, placement.in_pixel.size == nodes.size
  claim is_table_of(result, nodes, placement)

  // Binding one attribute can't disturb another.
  claim every later in 0..result.size {
    every earlier in 0..later {
      if result[earlier].kind is :attribute(first) and result[later].kind is :attribute(second) {
        first + locations_taken(result[earlier]) <= second
      }
    }
  }

  var inputs = List<Input>(), location = 0
  for id, node in nodes {
    invariant location == inputs.sum(locations_taken)
    invariant inputs.size == used_inputs(nodes, placement, id).size
    invariant every row, input in inputs {
      describes(input, used_inputs(nodes, placement, id)[row])
    }

    invariant every row, input in inputs {
      if input.kind is :attribute(first) {
        first == inputs[..row].sum(locations_taken) and first + locations_taken(input) <= location
      }
    }

    if not (placement.in_vertex[id] or placement.in_pixel[id]) { continue }
    type = node.type
    if node.kind is :attribute(name) {
      kind = InputKind.attribute(location)
      inputs.push(Input { name, identifier: attribute_identifier(name), type, kind })
      location += type.columns
    } else if node.kind is :setting(name) {
      kind = if type.is_texture() { InputKind.texture } else { InputKind.setting }
      inputs.push(Input { name, identifier: setting_identifier(name), type, kind })
    }
  }

  inputs
}

internal fn count_locations(inputs: [Input]) -> Int {
  claim result == inputs.sum(locations_taken)

  inputs.sum(input => if input.kind is :attribute(_) { Int(input.type.columns) } else { 0 })
}

// How many textures a program declares, given the nodes that it uses.
internal fn count_textures(nodes: [Node], is_used: [Bool]) -> Int {
  proved require is_used.size == nodes.size
  claim result == textures_among(nodes, is_used)

  var count = 0
  for id, node in nodes {
    if is_used[id] and node.type.is_texture() { count += 1 }
  }

  count
}

// There's a row for each input that's used, in order, and the locations count up from 0.
internal spec fn is_table_of(inputs: [Input], nodes: [Node], placement: Placement) -> Bool {
  require placement.in_vertex.size == nodes.size, placement.in_pixel.size == nodes.size

  used = used_inputs(nodes, placement, nodes.size)
  inputs.size == used.size and every row, input in inputs {
    describes(input, used[row])
      and if input.kind is :attribute(location) { location == inputs[..row].sum(locations_taken) }
  }
}

// The attributes, settings and textures that either program uses, among the first `count` nodes.
spec fn used_inputs(nodes: [Node], placement: Placement, count: Int) -> [Node] {
  require 0 <= count <= nodes.size
  require placement.in_vertex.size == nodes.size, placement.in_pixel.size == nodes.size

  if count == 0 { return [] }
  id = count - 1
  is_used = placement.in_vertex[id] or placement.in_pixel[id]
  earlier = used_inputs(nodes, placement, id)
  if is_used and nodes[id].kind is :attribute(_) | :setting(_) {
    earlier + [nodes[id]]
  } else {
    earlier
  }
}

spec fn describes(input: Input, node: Node) -> Bool {
  is_texture = node.type is :texture_2d | :texture_3d | :texture_cube
  input.type == node.type and match input.kind {
    :attribute(_) => node.kind == :attribute(input.name) and input.identifier == "a_{input.name}"
    :setting =>
      node.kind == :setting(input.name) and input.identifier == "u_{input.name}" and not is_texture
    :texture =>
      node.kind == :setting(input.name) and input.identifier == "u_{input.name}" and is_texture
  }
}

internal spec fn locations_taken(input: Input) -> Int {
  if input.kind is not :attribute(_) { return 0 }
  match input.type {
    :float | :vec2 | :vec3 | :vec4 => 1
    :mat2 => 2
    :mat3 => 3
    :mat4 => 4
    :texture_2d | :texture_3d | :texture_cube | :condition => 0
  }
}

// How many of the marked nodes are textures.
internal spec fn textures_among(nodes: [Node], is_used: [Bool]) -> Int {
  range_list(0, nodes.size).count(id => {
    is_used.get(id) == true and nodes[id].type is :texture_2d | :texture_3d | :texture_cube
  })
}
