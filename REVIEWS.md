# Reviews

## 2027-01-09, at 4bb2623
One bug was found. It's in choices, and none was found in attributes' locations.

### What was tried
All of it went through a separate program that imports the package, and was drawn on Mesa's software driver.
- 2,400 random graphs with given and free locations, choices, cut-outs, derivatives and textures, each split with the fewest slots, one more and plenty. The tables matched a separate model. The pictures, drawn in perspective, were within 1% of a plain shader that does everything at the pixel.
- 1,000 random graphs with no locations gave the same texts, tables and refusals as before locations were added.
- Odd names, swizzles and indexes, empty lists of operands, locations and limits of 0 and 2^56, values from an almost identical graph, a NaN on the side that isn't picked, 32 full slots and the README's examples. 1,200 constants came back bit for bit.
- Grids, ladders and chains of up to 200,000 steps each took under a second.

### Bug: a choice that picks a constant doesn't give exactly that constant, so solid pixels are dropped
```stet
var g = Graph.new()
p = g.attribute("p", :vec4)
one = g.number(1.0)
alpha = g.choose(g.switch("opaque"), one, g.attribute("alpha", :float))
programs = g.split(p, [g.swizzle(one, "xxxx")], cut_out: g.less(alpha, one))
```
Draw one triangle over a window of 64 by 64 pixels, with `opaque` true. Its corners have `p` = (-1, -1, 0, 1), (6.9, -2.3, 0, 2.3) and (-3.7, 11.1, 0, 3.7), and `alpha` = 0.2, 0.5 and 0.9.

**The right answer** is that no pixel is dropped. The choice picks the constant 1, and 1 < 1 is false. By rules 8 and 9 in NOTES.md, a choice gives exactly the value that it picks, and a pixel is dropped exactly where the condition is true. Everything here is finite, and the README's warning on rounding names only `equal` and `unequal`.

**What it did:** 570 of the 4,096 pixels were dropped. None is if every `w` is 1, so a flat test doesn't show it. None is with `per_pixel` around the attribute, which the README says means the same picture.

Two more inputs, with the same triangle and the switch true:
- The color `floor(choose(on, 3, x))`, where `x` is a float attribute, should be 3 everywhere. It was 2 at 444 pixels.
- The color `choose(on, F32.max_value(), x)` should be that finite number. It was infinite at 1,992 pixels. With the first corner at (-0.5, -0.5, 0, 0.5) it was NaN at all of them, and `5 <` that choice was false.

The ticket on choices asked both for rules 8 and 9 and for such a choice to move as linear work. Those conflict here, so the owner may have to say which gives way.

### For the owner to decide
These gaps are named in README.md or NOTES.md, and each can hurt a user.
- **Other comparisons suffer from rounding too.** A float attribute that's 3 at every corner of the triangle above came out below 3 at 444 pixels. A hand-written shader would do that too, but a reader of the README's warning would think `less`, `step` and `floor` are safe.
- **Moved work that's infinite gives a wrong picture, with no warning.** `clamp(d / width, 0, 1)`, with `d` from 1 to 3 and the setting `width` 0, drew 0 and not 1. `per_pixel(d)` gives 1. The owner has accepted this before.
- **More slots can turn success into a refusal for textures.** The position samples one texture. The colors are the attribute `a`, and `a` times 16 other textures, each sampled at a setting. That's accepted with `max_slots: 1`, and refused with the default, since the vertex program then needs 17 textures. The owner chose that the limit on textures doesn't change what's carried.

## 2027-01-09, a second review, at c0b5caf
Three more bugs were found. The code hasn't changed since the review above, so its bug still stands.

### What was tried
This looked where the review above didn't. It too went through a separate program that imports the package, and drew on Mesa's software driver, in a window of 64 by 64 pixels.
- Two passes that share one cut-out, linear results that are huge but finite, and one graph that's split thousands of times. Each showed a bug, below.
- 600 random linear graphs of up to 1,500 steps, with matrices and choices. The fewest slots matched a separate minimum cut, and one slot fewer was refused with the right number.
- 400 smaller ones, drawn on a triangle with a corner behind the camera. With the fewest slots and with plenty, they were within 0.000001 of doing everything at the pixel.
- Copies of a graph that went separate ways, names of 1,022 letters that differ only in the last, letters outside ASCII, and building on after a refusal. All were right.

### Bug 1: a shadow pass drops pixels that the color pass keeps, with the same cut-out
```stet
var g = Graph.new()
p = g.attribute("p", :vec4)
alpha = g.multiply(g.setting("opacity", :float), g.setting("fade", :float))
color = g.join([g.attribute("rgb", :vec3), alpha])
is_hole = g.less(g.swizzle(color, "a"), g.number(1.0))
solid = g.split(p, [color], cut_out: is_hole)
shadow = g.split(p, [], cut_out: is_hole)
```
Draw both with `opacity` and `fade` 1. The corners have `p` = (-1, -1, 0, 1), (6.9, -2.3, 0, 2.3) and (-3.7, 11.1, 0, 3.7), and are red, green and blue.

**The right answer** is that neither pass drops a pixel. The alpha comes from settings alone and is exactly 1, and putting it in a vector and taking it out again rounds nothing. By rule 9 in NOTES.md, a pixel is dropped exactly where the condition is true.

**What it did:** `solid` dropped none, and `shadow` wrote no depth at 570 of the 4,096 pixels. With `per_pixel` around `rgb`, neither dropped any.

This is like the bug in the review above, but it has no choice in it. To test a fix, keep the product: with a plain constant or one setting as the alpha, Mesa dropped nothing.

### Bug 2: linear work whose results are all finite can still change the picture
```stet
var g = Graph.new()
p = g.attribute("p", :vec4)
width = g.max(g.setting("width", :float), g.number(1.17549435e-38))
edge = g.clamp(g.divide(g.attribute("d", :float), width), g.number(0.0), g.number(1.0))
programs = g.split(p, [g.swizzle(edge, "xxxx")])
```
This is the README's hard edge, with the division guarded by the smallest normal float. Draw it with the setting `width` 0. The corners have `p` = (-0.1, -0.1, 0, 0.1), (0.3, -0.1, 0, 0.1) and (-0.1, 0.3, 0, 0.1), and `d` = 1, 2 and 3.

**The right answer** is 1 at every pixel. The quotient is at most 2.56e38, and the driver agrees that it's finite at each corner. No step divides by zero or overflows, so rule 1 and the README both promise the same picture. The gap that the owner accepted is only for results that aren't finite.

**What it did:** every pixel was 0. With `per_pixel` around `d`, every pixel was 1.

It happens where every `w` is 1 too. With `p` ten times as large and `d` = -2.5, 3 and 3, every pixel was 0, and 2,385 should be 1. With a guard of 1e-30, the picture was right on each triangle that was tried.

### Bug 3: splitting many variants of a shader from one graph takes a minute, where a second would do
```stet
fn variant(edit g: Graph, features: Int) -> Programs {
  uv = g.attribute("uv", :vec2, location: 1)
  var color = g.setting("base", :vec4)
  for i in 0..16 {
    if (features >> i) & 1 == 0 { continue }
    layer = g.multiply(color, g.sample(g.texture("layer{i}"), uv))
    color = g.min(g.mix(color, layer, g.setting("weight{i}", :float)), g.number(1.0))
  }

  g.split(g.attribute("p", :vec4, location: 0), [color])
}
```
Call it on one graph for each `features` in `0..n`, as a tool that builds every mix of a material's options would.

**The right answer** is about the time that it takes with a new graph for each variant, since each variant has the same steps either way, and about 100 at most. The README splits one graph for several passes, and doesn't warn of a cost.

**What it did,** as built by `stet build`:

| Variants | One graph | A graph for each |
|-|-|-|
| 4,096 | 0.9 s | 0.07 s |
| 16,384 | 16 s | 0.3 s |
| 32,768 | 64 s | 0.7 s |

Twice as many take four times as long. With lighting in each layer, 32,768 took 111 s. A caller with a few thousand variants would hardly notice.
