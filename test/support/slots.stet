// Finds how few slots a graph can be split into.
import shaderstages { Problem, Programs }

// `split` takes the limit on slots, and has to leave room for everything else.
pub fn fewest_slots(split: fn(Size) -> Programs fails Problem) -> Size {
  (split(0).slot_count) catch e {
    :too_many_slots(needed, _) = e else panic("{e}")
    Size(needed)
  }
}
