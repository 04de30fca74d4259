// Decides everything about a split, before any text is written.
import ./carrying { narrowest_choice, preferred_choice, unavoidable_at_pixel }
import ./excerpts { Excerpt }
import ./given { GivenLocations }
import ./limits { Limits, Room }
import ./locations { are_located, locate_attributes, share_no_location }
import ./placement { Placement, place }

internal data Plan { excerpt: Excerpt, locations: List<Size?>, placement: Placement, room: Room }

// If no plan fits, this returns the one whose problem is to be reported.
internal fn Plan.of(take excerpt: Excerpt, given: GivenLocations, limits: Limits) -> Plan {
  proved require excerpt.is_sound(), given.covers(excerpt.nodes)
  claim result.excerpt == old excerpt and result.is_sound(given)

  locations = locate_attributes(excerpt.nodes, given)
  Candidate { placement, room } = take choose_candidate(excerpt, locations, limits)
  proof no_node_is_left_out(excerpt, placement, 0)
  Plan { excerpt, locations, placement, room }
}

data Candidate { placement: Placement, room: Room }

fn choose_candidate(excerpt: Excerpt, locations: [Size?], limits: Limits) -> Candidate {
  proved require excerpt.is_sound(), locations.size == excerpt.nodes.size

  nodes = excerpt.nodes
  is_unavoidable = unavoidable_at_pixel(nodes, excerpt.outputs)
  preferred = Candidate.of(excerpt, locations, preferred_choice(nodes, is_unavoidable))
  match preferred.room.first_excess(limits) {
    // The narrowest is taken even if it doesn't fit, so a refusal names the fewest slots that would
    // do.
    some(:too_many_slots(_, _)) =>
      Candidate.of(excerpt, locations, narrowest_choice(nodes, is_unavoidable))

    // Here it's taken only if it fits, so a refusal counts the textures with the linear work moved.
    some(:too_many_textures(_, _, _)) => {
      narrowest = Candidate.of(excerpt, locations, narrowest_choice(nodes, is_unavoidable))
      if narrowest.room.first_excess(limits) is none { narrowest } else { preferred }
    }

    // It fits, or it has too many locations or colors, which no other choice would change.
    else => preferred
  }
}

fn Candidate.of(excerpt: Excerpt, locations: [Size?], choice: [Bool]) -> Candidate {
  proved require excerpt.is_sound(), locations.size == excerpt.nodes.size

  placement = place(excerpt.nodes, excerpt.outputs, choice)
  room = Room.of(excerpt, locations, placement)
  Candidate { placement, room }
}

// Raising a limit never turns a plan that fits into one that doesn't.
pub proof fn more_room_never_hurts(
  excerpt: Excerpt,
  given: GivenLocations,
  tight: Limits,
  roomy: Limits,
) {
  require excerpt.is_sound(), given.covers(excerpt.nodes)
  require tight.slots <= roomy.slots, tight.locations <= roomy.locations
  require tight.colors <= roomy.colors, tight.textures <= roomy.textures
  claim if Plan.of(excerpt, given, tight) returns first {
    if Plan.of(excerpt, given, roomy) returns second {
      if first.room.is_within(tight) { second.room.is_within(roomy) }
    }
  }
}

// A node is in a program if all the later ones are, since it's an output or one of their operands.
proof fn no_node_is_left_out(excerpt: Excerpt, placement: Placement, first: Size) {
  require excerpt.is_sound(), placement.is_correct(excerpt.nodes, excerpt.outputs)
  claim every id in first..excerpt.nodes.size { placement.in_vertex[id] or placement.in_pixel[id] }
  decreases excerpt.nodes.size - first

  if first < excerpt.nodes.size { no_node_is_left_out(excerpt, placement, first + 1) }
}

// Each program has all that it needs and nothing else, and between them they use every node. Each
// attribute is where it belongs, and the room is counted right.
internal spec fn Plan.is_sound(self, given: GivenLocations) -> Bool {
  Excerpt { nodes, outputs, .. } = @excerpt
  @excerpt.is_sound()
    and @placement.is_correct(nodes, outputs)
    and @placement.is_lean(nodes, outputs)
    and @placement.uses_all()
    and are_located(nodes, @locations, given)
    and share_no_location(nodes, @locations)
    and @room.is_taken_by(@excerpt, @locations, @placement)
}
