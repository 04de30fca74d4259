// The table of what a caller has to supply.
import ./locations { GivenLocations, Locations }
import ./nodes { Node, are_given_apart, is_well_formed, was_given }
import ./placement { Placement }
import ./types { Type }

// A matrix attribute takes a location for each column, starting with this one.
pub type InputKind = attribute(location: Size) | setting | texture

// `name` is what the caller called it, and `identifier` is what the programs do.
pub data Input { name: Text, identifier: Text, type: Type, kind: InputKind }

// The prefixes keep a caller's names apart from GLSL's own, and from the generated ones.
internal fn attribute_identifier(name: Str) -> Text { "a_{name}" }

internal fn setting_identifier(name: Str) -> Text { "u_{name}" }

// Lists the inputs that either program uses, in the order that they were declared.
internal fn list_inputs(nodes: [Node], placement: Placement, given: GivenLocations) -> List<Input> {
  proved require placement.in_vertex.size == nodes.size, placement.in_pixel.size == nodes.size
  proved require is_well_formed(nodes), are_given_apart(nodes)
  proved require every node in nodes {
    every location: Int {
      if was_given(node, location) { given.holders.has(location) }
    }
  }

  claim is_table_of(result, nodes, placement, given)

  claim are_apart(result)

  // If the caller gave no locations, they count up from 0 with no gaps.
  spec gives_none = given.holders.is_empty()
  claim if gives_none { has_no_gaps(result) }

  var inputs = List<Input>(), locations = Locations.around(given)
  for id, node in nodes {
    invariant inputs.size == used_inputs(nodes, placement, id).size
    invariant every row, input in inputs {
      describes(input, used_inputs(nodes, placement, id)[row])
    }

    invariant every row, input in inputs {
      is_in_its_place(input, used_inputs(nodes, placement, id)[row], given, inputs[..row])
    }

    invariant every location: Int { locations.has(location) == is_taken(given, inputs, location) }

    // No row is where a later attribute was asked to be.
    invariant are_apart(inputs) and every input in inputs {
      every later in id..nodes.size {
        if input.kind is :attribute(first) and nodes[later].kind is :attribute(_, some(asked)) {
          first + locations_taken(input) <= asked or asked + nodes[later].type.columns <= first
        }
      }
    }

    invariant if gives_none {
      has_no_gaps(inputs) and every location: Int {
        locations.has(location) == (0 <= location < inputs.sum(locations_taken))
      }
    }

    if not (placement.in_vertex[id] or placement.in_pixel[id]) { continue }
    type = node.type
    if node.kind is :attribute(name, asked) {
      spec before = locations
      location = asked else locations.take_lowest(type.columns)

      // If two runs overlap, they share the first location of one of them.
      prove every input in inputs {
        if input.kind is :attribute(first) { occupies(input, first) and before.has(first) }
      }

      prove if asked is none { not is_taken(given, inputs, location) }
      prove every other in nodes {
        if other.kind is :attribute(_, some(first)) {
          was_given(other, first) and before.has(first)
        }
      }

      // With no gaps, the lowest free run is the one that follows the table.
      prove if gives_none {
        before.is_free_run(inputs.sum(locations_taken), type.columns)
      }

      prove if gives_none { location == inputs.sum(locations_taken) }

      kind = InputKind.attribute(location)
      inputs.push(Input { name, identifier: attribute_identifier(name), type, kind })
    } else if node.kind is :setting(name) {
      kind = if type.is_texture() { InputKind.texture } else { InputKind.setting }
      inputs.push(Input { name, identifier: setting_identifier(name), type, kind })
    }
  }

  inputs
}

// How many locations a device has to have. They're numbered from 0, so a gap counts too.
internal fn count_locations(inputs: [Input]) -> Int {
  claim result == locations_needed(inputs)

  var count = 0
  for input in inputs {
    if input.kind is :attribute(first) { count = max(count, first + input.type.columns) }
  }

  count
}

// There's a row for each input that's used, in order, and each attribute is where it belongs.
internal spec fn is_table_of(
  inputs: [Input],
  nodes: [Node],
  placement: Placement,
  given: GivenLocations,
) -> Bool {
  require placement.in_vertex.size == nodes.size, placement.in_pixel.size == nodes.size

  used = used_inputs(nodes, placement, nodes.size)
  inputs.size == used.size and every row, input in inputs {
    describes(input, used[row]) and is_in_its_place(input, used[row], given, inputs[..row])
  }
}

// An attribute is at the location that it was given, or else at the lowest run that's free.
spec fn is_in_its_place(input: Input, node: Node, given: GivenLocations, earlier: [Input]) -> Bool {
  :attribute(first) = input.kind else return true
  if node.kind is :attribute(_, some(asked)) { return first == asked }

  width = locations_taken(input)
  are_free(given, earlier, first, width)
    and every lower in 0..first { not are_free(given, earlier, lower, width) }
}

spec fn are_free(given: GivenLocations, earlier: [Input], first: Int, width: Int) -> Bool {
  every location in first..first + width { not is_taken(given, earlier, location) }
}

// It was given to an attribute of the graph, or an earlier row has it.
spec fn is_taken(given: GivenLocations, earlier: [Input], location: Int) -> Bool {
  given.holders.has(location) or any input in earlier { occupies(input, location) }
}

spec fn occupies(input: Input, location: Int) -> Bool {
  input.kind is :attribute(first) and first <= location < first + locations_taken(input)
}

// Binding one attribute can't disturb another.
internal spec fn are_apart(inputs: [Input]) -> Bool {
  every later in 0..inputs.size {
    every earlier in 0..later {
      if inputs[earlier].kind is :attribute(first) and inputs[later].kind is :attribute(second) {
        first + locations_taken(inputs[earlier]) <= second
          or second + locations_taken(inputs[later]) <= first
      }
    }
  }
}

spec fn has_no_gaps(inputs: [Input]) -> Bool {
  every row, input in inputs {
    if input.kind is :attribute(first) { first == inputs[..row].sum(locations_taken) }
  }
}

// One more than the highest location in the table, or 0 if it has no attributes.
internal spec fn locations_needed(inputs: [Input]) -> Int {
  last = inputs.last() else return 0
  earlier = locations_needed(inputs[..inputs.size - 1])
  if last.kind is :attribute(first) { max(earlier, first + locations_taken(last)) } else { earlier }
}

// The attributes, settings and textures that either program uses, among the first `count` nodes.
spec fn used_inputs(nodes: [Node], placement: Placement, count: Int) -> [Node] {
  require 0 <= count <= nodes.size
  require placement.in_vertex.size == nodes.size, placement.in_pixel.size == nodes.size

  if count == 0 { return [] }
  id = count - 1
  is_used = placement.in_vertex[id] or placement.in_pixel[id]
  earlier = used_inputs(nodes, placement, id)
  if is_used and nodes[id].kind is :attribute(_, _) | :setting(_) {
    earlier + [nodes[id]]
  } else {
    earlier
  }
}

spec fn describes(input: Input, node: Node) -> Bool {
  is_texture = node.type is :texture_2d | :texture_3d | :texture_cube
  input.type == node.type and match input.kind {
    :attribute(_) =>
      node.kind is :attribute(name, _) and name == input.name and input.identifier == "a_{name}"
    :setting =>
      node.kind == :setting(input.name) and input.identifier == "u_{input.name}" and not is_texture
    :texture =>
      node.kind == :setting(input.name) and input.identifier == "u_{input.name}" and is_texture
  }
}

internal spec fn locations_taken(input: Input) -> Int {
  if input.kind is not :attribute(_) { return 0 }
  match input.type {
    :float | :vec2 | :vec3 | :vec4 => 1
    :mat2 => 2
    :mat3 => 3
    :mat4 => 4
    :texture_2d | :texture_3d | :texture_cube | :condition => 0
  }
}
