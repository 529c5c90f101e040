# Notes

## Rules that must always hold
1. The pen never marks outside my clipping window.
2. A clipped curve resumes at the right place: inside the window, any shape, solid or dashed, is just what I'd get without clipping.
3. Reordering never changes which color lies on top. Where two of my strokes of different colors cross, on a cell or between cells, the one that I sent later is drawn later, so each cell ends up with the color of the last stroke that I sent through it.
4. Every stroke that was accepted is drawn once, even if the buffer filled or I hung up. A finished sheet that isn't marked as cut short has every stroke that I sent for it, apart from those that were refused.
5. No stroke is drawn across another color's wet ink.
6. Nobody else can draw on my sheet.
7. A point lands in the cell nearest to the numbers that I wrote, and one that's exactly halfway always goes to the right, or up.
8. One address can't take all the sheets, memory or connections, and so shut me out.
9. Once I've opened a sheet, a mistyped command costs me only that line.
10. A panic while old sheets are being discarded doesn't stop the server, which would lose every sheet.
11. Apart from README.md's rule for guesses, my graph has no ink where the curve isn't, however it's spelled. So no false line crosses an asymptote, a jump or a gap.
12. A dashed stroke has only cells that the same solid stroke would have, and a gap isn't ink. It leaves what's under it alone, and doesn't count for crossing, wet ink or drawing time.
13. More paper outside a graph's range never gets it refused.

## Other rules
These are the ones that neither SPEC.md nor README.md gives.

### The plotter
- Each sheet has a simulated plotter of its own, so no student waits for another.
- Picking up the first pen counts as a pen change. Travel with the pen up takes no time.
- All of a stroke's ink is wet from its start until 3 s after its end. Wet ink in any of the eight neighboring cells counts as crossed, since two diagonal lines can cross without sharing a cell.
- The pen is kept while it has a buffered stroke that can go first, even if that means waiting for ink. Then it's changed for the oldest stroke's pen. So a stroke may wait for as long as another pen's keep coming.
- The stroke that's being drawn takes no room in the buffer.
- A stroke that's clipped away entirely, or that lies all in a gap, is accepted and counted as drawn. It needs no pen change, but still takes its time to dry.

### Numbers and scales
- All the digits of a coordinate or a radius count, for sizes from 1e-323 to 1e308. One under about 2.5e-324 counts as 0. One over about 1.8e308 is refused as `bad_arguments`, and so is a scale whose ends are further apart than that.
- The scale follows the window: after a new `window`, the same coordinates span that one. Strokes that were already accepted keep their place.
- A scale may run backward, which mirrors the drawing. If the axes are scaled differently, a circle comes out as an ellipse. A label is moved, but its letters are never mirrored or stretched.
- A line or a label with a point whose cell is more than 1,000,000,000 cells from the paper's corner, along either axis, is refused as `too_far`. So is an arc whose radius is over 1e12 cells. Any other arc that reaches that far is either refused or drawn correctly, depending on where that part lies.

### Graphs
- Names in a formula may run together, so `xsin(x)` and `2pix` are products, and `exp(x)` is wrong at its `p`. A decimal may end with its point, as a coordinate may.
- The N of `bad_formula at N` counts the line's characters from 1. It's the first thing that can't come there, or one past the end of a formula that stops too soon.
- A range's ends are written as coordinates are. A wrong range is `bad_arguments`, and so is a graph with a scale in a window that's one cell wide or high.
- A formula ends at the first `from` that's a word by itself. If both the formula and the range are wrong, the reply is `bad_formula`. So is a `graph` with no formula.
- An unbroken stretch of a solid graph is a chain of cells that touch. Where the rules for ink clash, as at the tip of `abs(x-0.5)+1` with no scale, a column has only its nearest cell.
- A graph that ends exactly on the edge between two columns may have a cell in both.
- A power such as `(-2)^x` only has single points, which are inked if they're at a column's center or a range's end, and may be left out elsewhere. So may a logarithm's narrowest tail.
- The cells in a dashed graph's gaps count toward its 10,000.
- Tracing may take 30,000,000 units of work, which are counted and never timed. A unit is about one multiplication and one addition of bounds. A sine is about 40, and a root or a general power about 100. Columns outside the range take none, and on the widest sheet, `tan(x)` from -10 to 10 takes under a tenth of the limit.

### Guesses
- A guess applies to a divisor, to the base and the exponent of a power, and to what's inside `sqrt`, `cbrt`, `ln`, `log` or `tan`. The base of a plain whole power from 1 to 64 needs none.
- It's only made if the part is known to within 1e-18, and 36 digits can't tell. So `sqrt(sin(pi))` is the line y = 0, but nothing is guessed about `1-(1+e^-50)`.
- For a part with no x, it applies all along the graph. But a plain fraction, such as `1-(1+10^-50)`, is worked out exactly, up to about 1,000 digits.
- For a part with x, it applies only at a column's center or edge, or a range's end. So `sqrt(0.09-x^2)` has a value at 0.3.
- A wrong guess may add ink or leave it out. `x^(2+e^-100)` gets a left half, `sqrt(x-x-10^-50)` gets a dot in most columns, and `10^-44/(1+e^-100-1)` is blank.
- Any other doubt gets `too_detailed`. The digits may be lost from a part with no x, as in `sqrt(10^50+pi-10^50-pi)`, or may not show whether there's a value all along a stretch between columns, as in `sqrt(sin(x)^2+cos(x)^2-1)`. A part that's 0 over a whole stretch only by an identity, as in `1/(abs(x)/x-1)`, may be refused too.

### Dashes
- A dashed line's pattern is counted from its first point even if that's outside the window.
- A dashed arc's or graph's pattern is fixed to the paper, so that no window can move it. Where the curve is no steeper than a diagonal, it has ink in columns 0 to 3 of every 6, and elsewhere in rows 0 to 3 of every 6. So a very short one, or a graph's single point, may have no ink at all. A graph's slope that can't be told from a diagonal's at 36 digits counts as one.
- An arc's or a graph's dashes and gaps are within a cell of a line's in length. They may be uneven within 6 cells, counted along each axis, of an end, a break, a sharp turn, or a place where the curve passes between flatter than a diagonal and steeper, or comes very close to a diagonal.
- Where two stretches of one dashed curve run side by side, as the arms of `20abs(x)` do, their dashes may touch and look like one.

### Connections
- A line is UTF-8. One byte order mark at the very start of a connection is skipped, though it counts toward that line's 1024 bytes.
- A connection has one open sheet at a time. Once its `finish` is carried out, the sheet is never marked as cut short, even if the client doesn't wait.
- A reply may wait for graphs that were sent along with its command.
- If a client hangs up, strokes that it had sent and that weren't yet answered may be accepted too, in order and with no gaps, until the server notices. So a `finish` that it sent behind a pause may or may not be reached, and if it isn't, the sheet is cut short.
- A last line with no newline is ignored, since part of it may be missing. That goes for `finish` too.

### The server
- The server exits with code 2 if an option is wrong or `--listen` is missing, and with 1 if it can't listen.
- Sheets are kept only in memory, so a restart loses them.
- A sheet is discarded an hour after it's ended, and never early to make room. The server keeps 2,000, and 1,000 for one address, or fewer if memory is short. The largest take about 10 MB each.
- `open` is refused as `too_many_sheets` unless there's memory for every open sheet to fill its buffer with the largest graphs, at 13 MB each. So a stroke is never refused for lack of memory.
- To open a sheet, an address has to leave free half as much memory as its own sheets have, and if it has any, room for someone else's sheet too. So it gets about two thirds at most.
- Once three quarters of the places for connections are taken, an address that has half of the places, or 2,000, gets `busy`.
