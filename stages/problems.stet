// Everything that the package can refuse.
import ./types { Type }

// Which of the two programs is meant.
pub type Stage = vertex | pixel

pub type Problem =
  | invalid_name(name: Text)
  | name_in_use(name: Text)
  | location_in_use(location: Int, holder: Text)
  | wrong_types(call: Text, types: List<Type>)
  | no_such_part(type: Type, part: Text)
  | not_finite
  | foreign_value
  | pixel_only
  | too_many_slots(needed: Int, limit: Int)
  | too_many_locations(needed: Int, limit: Int)
  | too_many_colors(needed: Int, limit: Int)
  | too_many_textures(stage: Stage, needed: Int, limit: Int)

pub Problem is Shown {
  fn text(self) -> Text {
    match self {
      :invalid_name(name) => "\"{name}\" can't be a name. Use up to 1022 ASCII letters, digits and "
        + "single underscores, and start with a letter"
      :name_in_use(name) => "\"{name}\" is already the name of a different input"
      :location_in_use(location, holder) =>
        "location {location} was already given to the attribute \"{holder}\""
      :wrong_types(call, types) =>
        "{call} doesn't accept ({types.map(type => type.name).join(", ")})"
      :no_such_part(type, part) => "a {type} has no {part}"
      :not_finite => "a constant has to be a finite number"
      :foreign_value => "that value came from another graph"
      :pixel_only =>
        "a vertex can't use a value that comes from dx, dy, pixel_position, front_facing or "
          + "per_pixel"
      :too_many_slots(needed, limit) =>
        "the stages need {needed.with_noun("slot", "slots")} between them, but max_slots is {limit}"
      :too_many_locations(needed, limit) =>
        "the attributes need {needed.with_noun("location", "locations")}, "
          + "but max_locations is {limit}"
      :too_many_colors(needed, limit) =>
        "the pixel program writes {needed.with_noun("color", "colors")}, but max_colors is {limit}"
      :too_many_textures(stage, needed, limit) =>
        "the {stage} program needs {needed.with_noun("texture", "textures")}, "
          + "but max_textures is {limit}"
    }
  }
}
