# Reviews

## 2027-01-08, at fce8710

I found two small bugs, both in graphs of formulas whose parts cancel. I saw no panic, no lost stroke, no ink outside a window and no wrong color on top.

### What I tried
All of it was on the built server.
- About 220 school formulas on 8 sheets each, 25,000 random formulas, 1,500 ranges and 2,500 arcs, each solid and dashed, against a separate model in floats. It disagreed on about 1% of the random formulas, and I read only some of those. Apart from bug 2, they looked like the model's own limits, such as `0^0`, `sin(pi)` and the tail of a logarithm.
- The longest and deepest formulas, the largest and smallest numbers and scales, sheets one cell wide, odd spaces and bad UTF-8.
- 30 students at once, each changing the window, pen and style between 80 strokes, with typos. Every grid matched its strokes drawn alone, clipped and laid down in order.
- A stranger with a sheet's id, a second `finish`, 300 fetches sent at once, 1,188 graphs being traced at once, a quick graph among 300 slow ones, and a restart during a graph.
- In real time, a `finish` that took 11 minutes, a line typed over 200 s, and 10 minutes of silence.

### Bugs
**1. A textbook identity, csc²x − cot²x = 1, is refused on a large sheet.**

    open 500 500
    scale -10 -10 10 10
    graph 1/sin(x)^2-1/tan(x)^2

- Right: `ok`, and the 500 cells of y = 1. The ticket for graphs says that everyday school formulas never reach the limit on work. README.md says that it takes "dozens of poles" to reach it, and this has 7.
- Seen: `error too_detailed`, after 0.75 s. It's also refused at 450 and 499 cells a side, and drawn at 400. Written as `(1/sin(x))^2-(1/tan(x))^2`, it's drawn at 500.
- Likewise, `graph 1/cos(x)^4-tan(x)^4`, with 6 poles, is refused even after `open 101 101`. The same curve as `1/cos(x)^2+tan(x)^2` is drawn there, with 567 cells.

**2. Dashes are uneven along a smooth, flat curve, if a negative base has an exponent that's whole only once its x's cancel.** Few students would write this.

    open 201 201
    scale -10 -10 10 10
    style dashed
    graph x^(2-x+x)/40

- Right: dashes of 3 to 5 cells and gaps of 1 to 3 in columns 54 to 95, which are far from any end, break or steep part. The solid graph has just the cells of `x^2/40`, whose dashes there are `kkkk..kkkk..kkkk..kkkk..kkkk..kkkk..kkkk..`.
- Seen: `kkkk..kkkkkkkkkkkkkkkk..k.....k.kk..kkkk..`, with a dash of 16 cells and a gap of 5.

### For the owner to decide
These are gaps that NOTES.md names, and that a student could run into.
- **Should a dashed stroke always have some ink?** On the sheet of bug 2, `graph sqrt(-x^2)` and `graph 0 from 0 to 0.1` each get `ok` and draw nothing. `graph (-2)^x` shows 6 of the solid one's 14 points, and nothing on the sheet shows that the rest were left out.
- **May a dash be uneven where a curve only comes very close to a diagonal?** On that sheet, `graph x+0.4+e^(-2x^2)` has a dash of one cell at (35, 39), in what looks like a straight line. The curve is a hair steeper than a diagonal on both sides of it, so the ticket doesn't allow that. NOTES.md does, by its rule for slopes at 36 digits.

## 2027-01-08, a second review, at c930fd3

I found two more bugs, and both are graphs that are wrongly refused. I saw no panic, no lost stroke and no wrong ink. The code hasn't changed since the review above.

### What I tried
All of it was on the built server.
- About 130 formulas from word problems, limits and Fourier series, at their own scales on 4 sheets each, and 5,400 random ones, against a model with exact fractions and 80 digits. I read all 20 disagreements. Each was a pole between the model's samples, or a single point that NOTES.md lets go. The 44 random ones that were refused have endless detail, or a part that's always 0.
- 5,400 unbroken curves with corners, cusps and exact halves, for a break in the chain of cells. 9,000 small, thin and mirrored arcs, which were each one piece, within a cell of the curve.
- 100,000 formulas, most of them wrong, against a separate parser. Every `bad_formula at N` agreed.
- 100 students at once in real time, each with 41 solid, dashed and clipped lines, against a separate plotter. The grids and pen changes agreed, and so did the times, to 0.1 s.
- 30 full buffers of the largest graphs, 200 clients that never read their fetches, floods of polls and blank lines, resets during a graph, and 200,000 strokes on one sheet. Another client never waited over 15 ms.
- examples/send.py, with UTF-16, bare CRs, two files joined, and lines at and over the limit.
- A full server of 2,000 sheets, for 62 minutes of real time. Every ended sheet was kept for its hour and then discarded, and its memory was freed. One that stayed open throughout had all of its strokes.

### Bugs
**1. The textbook example of a jump is refused on the standard sheet.**

    open 201 201
    scale -10 -10 10 10
    graph e^(1/x)/(1+e^(1/x))

- Right: `ok`, and two smooth pieces, with a jump from 0 to 1 at x = 0. The same curve as `1/(1+e^(-1/x))` is drawn in 0.01 s, with 202 cells. It's a usual exercise on one-sided limits, and the ticket for graphs says that everyday school formulas never reach the limit on work. It has neither the endless detail nor the dozens of poles that README.md says it takes.
- Seen: `error too_detailed`, after 0.6 s, and also with `from 0 to 0.01`. The exercise's other form, `(e^(1/x)-1)/(e^(1/x)+1)`, is refused on every sheet that I tried, from 101 to 500 cells a side.
- Likewise, but only when zoomed far out, the logistic curve `1000e^(0.5x)/(999+e^(0.5x))` is refused with `scale 0 0 10000 1000`, and `(e^x-e^-x)/(e^x+e^-x)` with `scale -1000 -2 1000 2`. Each is just one rise between two flat stretches.

**2. A long formula is refused on a wide sheet, however small its range is.** Few students would write this. The dots stand for the rest of the 50 terms, which take 290 bytes in all.

    open 500 500
    graph 1^-x+2^-x+3^-x+…+50^-x from 2 to 3

- Right: `ok`, and the cells (2, 2) and (3, 1). The ticket only refuses what can't be traced with about a second's work. After `window 0 0 9 499`, which clips none of it, this is drawn in 0.01 s. It's also drawn after `open 400 400`.
- Seen: `error too_detailed that graph has too much detail, so try a smaller part of it`, after 0.07 s. That advice doesn't help: even `from 600 to 601`, which is all off the paper, is refused.

### For the owner to decide
README.md or NOTES.md allows each of these, or says nothing against it. The graphs are on the sheet of bug 1, unless another is named.
- **Should a pole's formula be drawn when it's multiplied out?** `graph 1/(x-1)^5` is drawn, but `graph 1/(x^5-5x^4+10x^3-10x^2+5x-1)` is `too_detailed` at once. A student who's checking the expansion could meet that. I take it to fall under README.md's limit of 36 digits.
- **Should a graph's single points always be shown?** `graph sqrt(x-2)+sqrt(2-x)` is one dot, and `graph sqrt(sin(pi x)-1)` is ten. On a sheet of 500 by 500 with the same scale, each gets `ok` and draws nothing.
- **May a logarithm stop short of the window's edge?** `graph log(abs(x-2.03))` ends at y = -8.9, as if it had a lowest point, while `log(abs(x-2))` and `log(x-2.03)` reach the bottom. What's missing is narrower than a millionth of a column.
- **Should a stroke with no ink have to dry?** After just a dashed `graph 0 from 0 to 0.1`, which lies all in a gap, the status is `drying` with `wet=0`, and `finish` takes 3 s. It's the same for a line that's clipped away.
- **Should a reply wait for the graphs that were sent after it?** I sent `open`, `scale` and ten of bug 1's graph at once. The sheet's id only came after 6 s, with all the other replies, so nobody could poll it until then.
