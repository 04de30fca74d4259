// Runs the programs of random graphs as a graphics card would, and compares them with the model.
import shaderstages { Operation, Programs }
import /test/support/interpreter { Declaration, declared_as, is_dropped }
import /test/support/overloads { overloads }
import /test/support/pipeline { Spot, run_corners, run_pixels }
import /test/support/scenes { Scene, cut_out_scene, random_scene, scene_of, weights }

fn expect_the_models_picture(scene: Scene, programs: Programs) {
  corners = run_corners(programs, scene.inputs)
  for corner, variables in corners {
    expect variables["gl_Position"].gap_to(scene.position.corners[corner]) < 1e-9
  }

  spots = List.filled_by(3, at => Spot {
    weights: weights[at],
    pixel_position: scene.pixel_positions[at],
    is_front_facing: true,
  })

  pixels = run_pixels(programs, scene.inputs, corners, spots)
  expect is_dropped(pixels[0]) == scene.is_dropped()
  for output in declared_as("out", programs.pixel) {
    target = output.location else panic("a color has no location")
    expect pixels[0][output.name].gap_to(scene.colors[target].pixels[0]) < 1e-9
  }

  expect declared_as("out", programs.pixel).size == scene.colors.size
}

test "splitting doesn't change the picture, with room to spare or with none" (seed: Int) {
  scene = random_scene(seed, 40)
  expect_the_models_picture(scene, scene.split(100))
  expect_the_models_picture(scene, scene.split(scene.fewest_slots()))
}

test "a cut-out drops a pixel exactly where it's true, and changes no color" (seed: Int) {
  scene = cut_out_scene(seed, 30)
  for max_slots in [100, scene.fewest_slots()] {
    programs = scene.split(max_slots)
    expect_the_models_picture(scene, programs)
    expect_a_true_table(scene, programs)
  }
}

// Random graphs may go a long time without showing a given operation.
test "each operation gives the model's picture, with every type that it accepts" {
  operation = each(Operation.all)
  for overload in overloads(operation) {
    for seed in 0..4 {
      scene = scene_of(operation, overload.operands, seed)
      programs = scene.split(100)
      expect_the_models_picture(scene, programs)
      expect_a_true_table(scene, programs)
    }
  }
}

test "both programs declare the same slots" (seed: Int) {
  programs = random_scene(seed, 20).split(100)
  written = declared_as("out", programs.vertex)
  expect declared_as("in", programs.pixel)
    == written.map(slot => Declaration { ..slot, qualifier: "in" })
  expect written.size == programs.slot_count and written.all(slot => slot.type == :vec4)
}

test "the table lists exactly what the programs declare" (seed: Int) {
  scene = random_scene(seed, 20)
  expect_a_true_table(scene, scene.split(100))
}

fn expect_a_true_table(scene: Scene, programs: Programs) {
  declared = declared_as("in", programs.vertex)
    + declared_as("uniform", programs.vertex)
    + declared_as("uniform", programs.pixel)
  listed = programs.inputs.map(input => match input.kind {
    :attribute(location) => Declaration {
      qualifier: "in",
      type: input.type,
      name: input.identifier,
      location,
    }
    :setting | :texture => Declaration {
      qualifier: "uniform",
      type: input.type,
      name: input.identifier,
      location: none,
    }
  })

  expect Set.of(listed) == Set.of(declared) and Set.of(listed).size == listed.size

  names = programs.inputs.map(input => input.name)
  expect names == scene.inputs.keys().filter(name => names.has(name))
  for input in programs.inputs {
    expect (input.kind == :texture) == input.type.name.starts_with("texture")
  }
}
