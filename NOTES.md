# Notes

## Open questions
- **Should linear work move when it might not be finite?** It does, since settings aren't known when a graph is split. With `width` at 0, `clamp(depth / width, 0, 1)` draws 0 on Mesa, and 1 if `per_pixel` keeps the division at the pixel. An overflow does the same. To rule that out, no product or quotient with a setting could move, and that's most linear work.
- **Should `pixel_position` count as a slot?** It doesn't, and Mesa doesn't count it. Some WebGL drivers are believed to, which hasn't been tried. There, a graph that uses it and fills every slot would fail to link, unless the caller passes a `max_slots` that's one lower.
- **Should room be counted by component?** It's counted by whole values, so `v.xyz` and `v.x` cost four components, and `v` and `per_vertex(v)` are both carried. Counting by component would refuse fewer graphs, but `carried` could no longer be a list of values.
- **Should `split` check a device's other limits?** It doesn't, so 17 vec4 attributes or 9 colors give texts that Mesa won't compile. It could take a limit for each, as it does for slots.
- **Which shading language?** SPEC.md names none. The programs are GLSL ES 3.00, which WebGL 2 and OpenGL ES 3 accept.
- **What does "linear" cover?** It's taken to include adding a value that's the same at every corner, as in `uv * scale + offset`, since that also commutes with interpolation.
- **Must a linear calculation move?** SPEC.md only says when it may. Here it moves unless the slots would then run out.

## Rules that must always hold
1. Splitting never changes my picture, apart from rounding, as long as the linear work has finite results. A calculation moves ahead of interpolation only if it's linear in the interpolated values, or I asked for it.
2. The pixel program reads each value from the very place where the vertex program wrote it, and both declare the same slots.
3. No two packed values overlap.
4. If my values don't fit in the slots, I'm told so and get no text. If they do fit, I'm not refused.
5. A mistake in an expression is refused as I build it, so the programs that I get compile on a device that has room for their inputs and colors.
6. The table lists exactly the inputs that the programs declare.

## Other rules
- A name has up to 1022 ASCII letters, digits and single underscores, and starts with a letter. Words that GLSL reserves are allowed, since the texts add a prefix.
- Attributes, settings and textures share one set of names. Declaring a name again gives the same value if it's declared alike, and is refused otherwise.
- The table and the attributes' locations follow the order of declaration. Locations start at 0 and have no gaps, so they change when an earlier attribute falls out of use.
- Only slots have a limit. A device's limits on attributes, settings, textures and render targets are left to its driver.
- Rule 4 counts whole values of the graph. Using `v.xy` and `v.yz` of a vec4 costs four components, and not three. `v.xy` and `v.rg` are one value.
- A value may begin in one slot and end in the next.
- When the linear work doesn't all fit, the narrowest choice is carried, even if a wider one would also fit.
- Putting components together or picking them apart stays at the pixel where that saves room.
- `per_vertex` is never undone to save room, and its result is carried even if it's the same at every corner.
- `sample` in the vertex program reads the texture's base level.
- A constant is a finite 32-bit float. Nothing is folded, so `x * 0` still varies.
- A value may be used with a copy of its graph that was made after it. Any other graph refuses it, unless that built the same expression at the same place in its order of steps.
- `split` accepts an empty list of colors, for a pass that only writes depth.
