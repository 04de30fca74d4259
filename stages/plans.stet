// Decides everything about a split, before any text is written.
import ./carrying { narrowest_choice, preferred_choice, unavoidable_at_pixel }
import ./excerpts { Excerpt }
import ./given { GivenLocations, are_given_apart }
import ./limits { Limits, Room }
import ./locations { are_located, locate_attributes, share_no_location }
import ./nodes { is_well_formed }
import ./placement { Placement, place }

internal data Plan { excerpt: Excerpt, locations: List<Size?>, placement: Placement, room: Room }

// If no plan fits, this returns the one whose problem is to be reported.
internal fn Plan.of(take excerpt: Excerpt, given: GivenLocations, limits: Limits) -> Plan {
  proved require can_be_planned(excerpt, given)
  claim result.excerpt == old excerpt and result.is_sound(given)

  locations = locate_attributes(excerpt.nodes, given)
  Candidate { placement, room } = take choose_candidate(excerpt, locations, limits)
  Plan { excerpt, locations, placement, room }
}

data Candidate { placement: Placement, room: Room }

fn choose_candidate(excerpt: Excerpt, locations: [Size?], limits: Limits) -> Candidate {
  nodes = excerpt.nodes
  is_unavoidable = unavoidable_at_pixel(nodes, excerpt.outputs)
  preferred = Candidate.of(excerpt, locations, preferred_choice(nodes, is_unavoidable))
  match preferred.room.first_excess(limits) {
    // The narrowest is taken even if it doesn't fit, so a refusal names the fewest slots that would
    // do.
    some(:too_many_slots(_, _)) =>
      Candidate.of(excerpt, locations, narrowest_choice(nodes, is_unavoidable))

    // Here it's taken only if it fits, so a refusal counts the textures with the linear work moved.
    some(:too_many_textures(_, _, _)) => {
      narrowest = Candidate.of(excerpt, locations, narrowest_choice(nodes, is_unavoidable))
      if narrowest.room.first_excess(limits) is none { narrowest } else { preferred }
    }

    // It fits, or it has too many locations or colors, which no other choice would change.
    else => preferred
  }
}

fn Candidate.of(excerpt: Excerpt, locations: [Size?], choice: [Bool]) -> Candidate {
  placement = place(excerpt.nodes, excerpt.outputs, choice)
  room = Room.of(excerpt, locations, placement)
  Candidate { placement, room }
}

// Raising a limit never turns a plan that fits into one that doesn't.
pub proof fn more_room_never_hurts(
  excerpt: Excerpt,
  given: GivenLocations,
  tight: Limits,
  roomy: Limits,
) {
  require can_be_planned(excerpt, given)
  require tight.slots <= roomy.slots, tight.locations <= roomy.locations
  require tight.colors <= roomy.colors, tight.textures <= roomy.textures
  claim if Plan.of(excerpt, given, tight).room.is_within(tight) {
    Plan.of(excerpt, given, roomy).room.is_within(roomy)
  }
}

spec fn can_be_planned(excerpt: Excerpt, given: GivenLocations) -> Bool {
  is_well_formed(excerpt.nodes)
    and excerpt.outputs.are_in(excerpt.nodes)
    and are_given_apart(excerpt.nodes)
    and given.covers(excerpt.nodes)
}

// Each program has all that it needs and nothing else, and between them they use every node. Each
// attribute is where it belongs, and the room is counted right.
internal spec fn Plan.is_sound(self, given: GivenLocations) -> Bool {
  Excerpt { nodes, outputs, .. } = @excerpt
  can_be_planned(@excerpt, given)
    and @placement.is_correct(nodes, outputs)
    and @placement.is_lean(nodes, outputs)
    and @placement.uses_all()
    and are_located(nodes, @locations, given)
    and share_no_location(nodes, @locations)
    and @room.is_taken_by(@excerpt, @locations, @placement)
}
