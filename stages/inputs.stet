// The table of what a caller has to supply.
import ./nodes { Node }
import ./placement { Placement }
import ./types { Type }

// A matrix attribute takes a location for each column, starting with this one.
pub type InputKind = attribute(location: Size) | setting | texture

// `name` is what the caller called it, and `identifier` is what the programs do.
pub data Input { name: Text, identifier: Text, type: Type, kind: InputKind }

// The prefixes keep a caller's names apart from GLSL's own, and from the generated ones.
internal fn attribute_identifier(name: Str) -> Text { "a_{name}" }

internal fn setting_identifier(name: Str) -> Text { "u_{name}" }

// Lists the inputs that either program uses, in the order that they were declared.
internal fn list_inputs(nodes: [Node], placement: Placement) -> List<Input> {
  var inputs = List<Input>(), location = 0
  for id, node in nodes {
    if not (placement.in_vertex[id] or placement.in_pixel[id]) { continue }
    type = node.type
    if node.kind is :attribute(name) {
      kind = InputKind.attribute(location)
      inputs.push(Input { name, identifier: attribute_identifier(name), type, kind })
      location += type.columns
    } else if node.kind is :setting(name) {
      kind = if type.is_texture() { InputKind.texture } else { InputKind.setting }
      inputs.push(Input { name, identifier: setting_identifier(name), type, kind })
    }
  }

  inputs
}
