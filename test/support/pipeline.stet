// Does a graphics card's part for one triangle: supplies the inputs, runs the programs with the
// interpreter, and interpolates the slots between them.
import shaderstages { Programs }
import ./interpreter { Variables, declared_as, run }
import ./numbers { Numbers, truth, weighted_sum }

// What each input is at each corner, by its name.
pub type Inputs = Map<Text, List<Numbers>>

// Where a pixel is in the triangle. `weights` has how much each corner counts there.
pub data Spot { weights: List<F64>, pixel_position: Numbers, is_front_facing: Bool }

// Returns the vertex program's variables at each corner.
pub fn run_corners(programs: Programs, inputs: Inputs) -> List<Variables> {
  run(programs.vertex, List.filled_by(3, corner => supplies(programs, inputs, corner)))
}

// Returns the pixel program's variables at each spot. It gets no attribute but through a slot.
pub fn run_pixels(
  programs: Programs,
  inputs: Inputs,
  corners: [Variables],
  spots: [Spot],
) -> List<Variables> {
  slots = declared_as("out", programs.vertex)
  run(programs.pixel, spots.map(spot => {
    var supplied = supplies(programs, inputs, 0)
    supplied.retain((name, _) => name.starts_with("u_"))
    supplied["gl_FragCoord"] = spot.pixel_position
    supplied["gl_FrontFacing"] = truth(spot.is_front_facing)
    for slot in slots {
      supplied[slot.name] = weighted_sum(corners.map(corner => corner[slot.name]), spot.weights)
    }

    supplied
  }))
}

// Only what the table lists is supplied.
fn supplies(programs: Programs, inputs: Inputs, corner: Int) -> Variables {
  Map.of(programs.inputs, input => (input.identifier, inputs[input.name][corner]))
}
