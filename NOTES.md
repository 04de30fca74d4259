# Notes

## Open questions
None.

## Rules that must always hold
1. Splitting never changes my picture, apart from rounding, as long as the results of linear work stay between -1e20 and 1e20. A calculation moves ahead of interpolation only if it's linear in the interpolated values, or I asked for it.
2. Both programs declare the same slots, the pixel program reads each value from the very place where the vertex program wrote it, and no two packed values overlap.
3. The programs never use more slots, attribute locations, colors or textures than I allowed, with `pixel_position` and `front_facing` each counted as a slot. If my graph is over a limit, I'm told which and by how much, and no text is written. If it's within them all, I'm not refused, and raising a limit never turns success into a refusal.
4. A mistake in an expression is refused as I build it, so the programs compile and link as GLSL ES 3.00 on a device that has the room that I allowed, and room for their settings.
5. The table lists exactly the inputs that the programs declare.
6. An attribute that I gave a location has it in every table and vertex program that it's in, and no two attributes in a table share a location.
7. A choice gives exactly the value that its condition picks, even if the other is infinite or NaN. If that value varies, it's still rounded by interpolation, whether that comes before the choice or after it.
8. A pixel is dropped exactly where my condition is true of the numbers that the pixel has, which may be rounded. Every other pixel is as it would be with no cut-out, apart from rounding, so dropping one doesn't disturb its neighbors' derivatives or texture levels.
9. A condition is never interpolated, so an edge between true and false stays sharp.
10. A number that doesn't vary, and is only copied, reaches the pixel exactly, unless I ask for it per vertex. That wins over moving linear work, and over saving slots.
11. A split's time doesn't grow with the steps that it doesn't use.

## Other rules
Building a graph:
- A name has up to 1022 ASCII letters, digits and single underscores, and starts with a letter. Words that GLSL reserves are allowed, since the texts add a prefix.
- Attributes, settings and textures share one set of names. Declaring a name again gives the same value if its kind, type and location are all alike, and is otherwise refused as `name_in_use`. Giving no location isn't the same as giving one.
- A constant is a finite 32-bit float. Nothing is folded, so `x * 0` still varies, and both sides of a choice have their inputs in the table even if its condition is a constant.
- A value may be used with a copy of its graph that was made after it. Any other graph refuses it, unless that built the same expression at the same place in its order of steps.
- `equal` and `unequal` take two floats or two vectors of one size, and the other comparisons take two floats. Vectors are equal when all their components are. How a NaN compares is left to the device.
- The sides of a choice have one type, which can be any but a texture. A float doesn't stand for a vector there.
- Neither a position nor `per_vertex` can use anything that comes from `dx`, `dy`, `pixel_position`, `front_facing` or `per_pixel`. That's refused as `pixel_only`.

Locations:
- Any `Size` can be given as a location. If another attribute was given one of an attribute's locations, it's refused as `location_in_use`, with the lowest of them. A mistake in its type or name is reported first.
- Attributes that were given none are placed in order of declaration, and a matrix takes the lowest free run. A location that was given to an unused attribute isn't free, but doesn't itself count toward the limit.

Stages:
- A condition can't be an attribute or be given to `per_vertex`, and its rate is `pixel` if anything in it varies. Each pixel then makes its own choice, though each corner does for the position or for `per_vertex`.
- A choice whose condition doesn't vary is linear work, and so are the linear steps that lead to a comparison or a cut-out. Rule 1's bounds cover them, apart from the side of a choice that isn't picked. Such work moves even if a setting could make it huge or infinite.
- A value that may hold a copy still has the rate `vertex`, and arithmetic on it still moves, as in `model * join([point, one])`.
- A choice that may hold a copy still moves if the pixel uses only its other components, and those are then carried. If the pixel needs the copy, it makes the choice, and the other components come from there where that saves room.
- `per_vertex` is never undone to save room, and its result is carried even if it's the same at every corner.
- `sample` in the vertex program reads the texture's base level.

Room and refusals:
- Room in the slots is counted by whole values of the graph. Using `v.xy` and `v.yz` of a vec4 costs four components, and not three, and `v` and `per_vertex(v)` are both carried. `v.xy` and `v.rg` are one value.
- A value may begin in one slot and end in the next.
- Putting components together or picking them apart stays at the pixel where that saves room.
- What a cut-out needs is counted together with what the colors need, but it isn't a color.
- When the linear work doesn't all fit, the narrowest choice is carried, even if a wider one would also fit. Of equally narrow choices, it's the one that leaves the pixel the least to do, even if another would need fewer textures.
- Linear work that moves takes its textures to the vertex program. A texture that both programs declare counts in both.
- If neither choice fits, the problem is the narrowest's where the preferred one takes too many slots, and otherwise the preferred one's.
- A position that's another graph's or `pixel_only` is reported first, then a color or a cut-out of another graph, then wrong types, and then a limit. Wrong types are refused as `wrong_types("split", types)`, with those of the position, the colors and any cut-out.
