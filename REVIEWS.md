# Reviews

## 2027-01-08, at fce8710

I found two small bugs, both in graphs of formulas whose parts cancel. I saw no panic, no lost stroke, no ink outside a window and no wrong color on top.

### What I tried
All of it was on the built server.
- About 220 school formulas on 8 sheets each, 25,000 random formulas, 1,500 ranges and 2,500 arcs, each solid and dashed, against a separate model in floats. It disagreed on about 1% of the random formulas, and I read only some of those. Apart from bug 2, they looked like the model's own limits, such as `0^0`, `sin(pi)` and the tail of a logarithm.
- The longest and deepest formulas, the largest and smallest numbers and scales, sheets one cell wide, odd spaces and bad UTF-8.
- 30 students at once, each changing the window, pen and style between 80 strokes, with typos. Every grid matched its strokes drawn alone, clipped and laid down in order.
- A stranger with a sheet's id, a second `finish`, 300 fetches sent at once, 1,188 graphs being traced at once, a quick graph among 300 slow ones, and a restart during a graph.
- In real time, a `finish` that took 11 minutes, a line typed over 200 s, and 10 minutes of silence.

### Bugs
**1. A textbook identity, csc²x − cot²x = 1, is refused on a large sheet.**

    open 500 500
    scale -10 -10 10 10
    graph 1/sin(x)^2-1/tan(x)^2

- Right: `ok`, and the 500 cells of y = 1. The ticket for graphs says that everyday school formulas never reach the limit on work. README.md says that it takes "dozens of poles" to reach it, and this has 7.
- Seen: `error too_detailed`, after 0.75 s. It's also refused at 450 and 499 cells a side, and drawn at 400. Written as `(1/sin(x))^2-(1/tan(x))^2`, it's drawn at 500.
- Likewise, `graph 1/cos(x)^4-tan(x)^4`, with 6 poles, is refused even after `open 101 101`. The same curve as `1/cos(x)^2+tan(x)^2` is drawn there, with 567 cells.

**2. Dashes are uneven along a smooth, flat curve, if a negative base has an exponent that's whole only once its x's cancel.** Few students would write this.

    open 201 201
    scale -10 -10 10 10
    style dashed
    graph x^(2-x+x)/40

- Right: dashes of 3 to 5 cells and gaps of 1 to 3 in columns 54 to 95, which are far from any end, break or steep part. The solid graph has just the cells of `x^2/40`, whose dashes there are `kkkk..kkkk..kkkk..kkkk..kkkk..kkkk..kkkk..`.
- Seen: `kkkk..kkkkkkkkkkkkkkkk..k.....k.kk..kkkk..`, with a dash of 16 cells and a gap of 5.

### For the owner to decide
These are gaps that NOTES.md names, and that a student could run into.
- **Should a dashed stroke always have some ink?** On the sheet of bug 2, `graph sqrt(-x^2)` and `graph 0 from 0 to 0.1` each get `ok` and draw nothing. `graph (-2)^x` shows 6 of the solid one's 14 points, and nothing on the sheet shows that the rest were left out.
- **May a dash be uneven where a curve only comes very close to a diagonal?** On that sheet, `graph x+0.4+e^(-2x^2)` has a dash of one cell at (35, 39), in what looks like a straight line. The curve is a hair steeper than a diagonal on both sides of it, so the ticket doesn't allow that. NOTES.md does, by its rule for slopes at 36 digits.
