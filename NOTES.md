# Notes

## Open questions
- **Which shading language?** SPEC.md names none. The programs are GLSL ES 3.00, which WebGL 2 and OpenGL ES 3 accept.
- **What does "linear" cover?** It's taken to include adding a value that's the same at every corner, as in `uv * scale + offset`, since that also commutes with interpolation.
- **Must a linear calculation move?** SPEC.md only says when it may. Here it moves unless the slots would then run out.

## Rules that must always hold
1. Splitting never changes my picture. A calculation moves ahead of interpolation only if it's linear in the interpolated values, or I asked for it.
2. The pixel program reads each value from the very place where the vertex program wrote it, and both declare the same slots.
3. No two packed values overlap.
4. If my values don't fit in the slots, I'm told so and get no text. If they do fit, I'm not refused.
5. A mistake in an expression is refused as I build it, so the programs that I get compile.
6. The table lists exactly the inputs that the programs declare.
