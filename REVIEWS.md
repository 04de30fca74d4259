# Reviews

## 2027-01-09, at 4bb2623
One bug was found. It's in choices, and none was found in attributes' locations.

### What was tried
All of it went through a separate program that imports the package, and was drawn on Mesa's software driver.
- 2,400 random graphs with given and free locations, choices, cut-outs, derivatives and textures, each split with the fewest slots, one more and plenty. The tables matched a separate model. The pictures, drawn in perspective, were within 1% of a plain shader that does everything at the pixel.
- 1,000 random graphs with no locations gave the same texts, tables and refusals as before locations were added.
- Odd names, swizzles and indexes, empty lists of operands, locations and limits of 0 and 2^56, values from an almost identical graph, a NaN on the side that isn't picked, 32 full slots and the README's examples. 1,200 constants came back bit for bit.
- Grids, ladders and chains of up to 200,000 steps each took under a second.

### Bug: a choice that picks a constant doesn't give exactly that constant, so solid pixels are dropped
```stet
var g = Graph.new()
p = g.attribute("p", :vec4)
one = g.number(1.0)
alpha = g.choose(g.switch("opaque"), one, g.attribute("alpha", :float))
programs = g.split(p, [g.swizzle(one, "xxxx")], cut_out: g.less(alpha, one))
```
Draw one triangle over a window of 64 by 64 pixels, with `opaque` true. Its corners have `p` = (-1, -1, 0, 1), (6.9, -2.3, 0, 2.3) and (-3.7, 11.1, 0, 3.7), and `alpha` = 0.2, 0.5 and 0.9.

**The right answer** is that no pixel is dropped. The choice picks the constant 1, and 1 < 1 is false. By rules 8 and 9 in NOTES.md, a choice gives exactly the value that it picks, and a pixel is dropped exactly where the condition is true. Everything here is finite, and the README's warning on rounding names only `equal` and `unequal`.

**What it did:** 570 of the 4,096 pixels were dropped. None is if every `w` is 1, so a flat test doesn't show it. None is with `per_pixel` around the attribute, which the README says means the same picture.

Two more inputs, with the same triangle and the switch true:
- The color `floor(choose(on, 3, x))`, where `x` is a float attribute, should be 3 everywhere. It was 2 at 444 pixels.
- The color `choose(on, F32.max_value(), x)` should be that finite number. It was infinite at 1,992 pixels. With the first corner at (-0.5, -0.5, 0, 0.5) it was NaN at all of them, and `5 <` that choice was false.

The ticket on choices asked both for rules 8 and 9 and for such a choice to move as linear work. Those conflict here, so the owner may have to say which gives way.

### For the owner to decide
These gaps are named in README.md or NOTES.md, and each can hurt a user.
- **Other comparisons suffer from rounding too.** A float attribute that's 3 at every corner of the triangle above came out below 3 at 444 pixels. A hand-written shader would do that too, but a reader of the README's warning would think `less`, `step` and `floor` are safe.
- **Moved work that's infinite gives a wrong picture, with no warning.** `clamp(d / width, 0, 1)`, with `d` from 1 to 3 and the setting `width` 0, drew 0 and not 1. `per_pixel(d)` gives 1. The owner has accepted this before.
- **More slots can turn success into a refusal for textures.** The position samples one texture. The colors are the attribute `a`, and `a` times 16 other textures, each sampled at a setting. That's accepted with `max_slots: 1`, and refused with the default, since the vertex program then needs 17 textures. The owner chose that the limit on textures doesn't change what's carried.
