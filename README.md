# Classroom Pen Plotter

A simulated pen plotter, for a trial run before a graph goes to the real one. Students stream lines, arcs, labels and graphs of formulas to it over TCP, in their own coordinates. It scales and clips them to a window, groups the strokes in its small buffer by pen, and waits for wet ink. Anyone with a sheet's id can poll its progress and fetch it as a grid of colors.

## Running it

    stet build
    tmp/main --listen 127.0.0.1:7475 --speed 10

`--speed` is from 1 (real time, the default) to 1000. In another terminal, this plots a parabola and a circle:

    examples/send.py 127.0.0.1 7475 < examples/graph.txt

Or run `examples/send.py 127.0.0.1 7475` and type. The replies are indented here:

    open 9 5
        ok 5315a4f23194a0572d7bfb39d3889d7f
    scale -4 -2 4 2
        ok
    line -100 0 100 0
        ok
    pen red
        ok
    line -100 -100 100 100
        ok
    finish
        ok
    fetch
        ok 9 5
        ......r..
        .....r...
        kkkkrkkkk
        ...r.....
        ..r......

## The protocol

A command is a line of UTF-8, of up to 1024 bytes. Its reply is `ok …` or `error NAME advice`. A blank line, or one that begins with `#`, gets no reply. One byte order mark at the very start of a connection is skipped, though it counts toward that line's 1024 bytes.

| Command | What it does |
|-|-|
| `open WIDTH HEIGHT` | Starts a sheet, of 1 to 500 cells on a side, and replies `ok ID`. Cell (0, 0) is at the bottom left. |
| `window LEFT BOTTOM RIGHT TOP` | Clips later strokes to these cells, edges included. At first it's the whole sheet. |
| `scale X0 Y0 X1 Y1` | Puts your point (X0, Y0) at the window's bottom left and (X1, Y1) at its top right. Until then, coordinates are cells. |
| `pen COLOR` | Picks `black` (the first), `red`, `green`, `blue`, `orange`, `magenta`, `cyan` or `yellow`. |
| `style STYLE` | Makes later lines, arcs and graphs `dashed`, or `solid` as they are at first. |
| `line X0 Y0 X1 Y1` | Draws a line. |
| `arc X Y RADIUS START SWEEP` | Draws an arc around (X, Y). The angles are degrees counterclockwise, from -360 to 360. |
| `label X Y SIZE TEXT` | Writes the rest of the line, with its baseline starting at (X, Y). Letters are 6 × SIZE cells apart, for a SIZE of 1 to 50. It has ASCII and `°±²×÷πθ−√≠≤≥`. |
| `graph FORMULA [from A to B]` | Draws y = FORMULA for every x, or from A to B, ends included. A and B are coordinates, and A has to be less than B. |
| `finish` | Ends the sheet, and replies when it's drawn and dry. Hanging up ends it too, but cuts it short. |
| `status [ID]` | Replies as in `ok drawing accepted=20 buffered=12 drawn=7 pen_changes=2 wet=310`. `wet` counts cells. |
| `fetch [ID]` | For a finished sheet, replies `ok WIDTH HEIGHT` and then its rows, from the top. A cell is `.` if it's blank, `k` for black, or else its color's first letter. |

Without an ID, `status` and `fetch` are about the connection's latest sheet. The word after a status's `ok` is `idle`, `changing_pen`, `waiting_for_ink`, `drawing`, `drying` or `finished`.

**Cut short.** If a sheet ends in any way other than by the server carrying out its `finish`, its status ends with ` cut_short=yes` from then on. That happens if its client hangs up, is silent for 10 minutes or sends a line that's too long. Such a sheet is still drawn, becomes `finished`, can be fetched and is kept for its hour.

**Numbers.** A coordinate or a radius means the decimal that you wrote, as in `-1.5` or `15e-1`, and all of its digits count, for sizes from 1e-323 to 1e308. One under about 2.5e-324 counts as 0. One over about 1.8e308 is refused as `bad_arguments`, and so is a scale whose ends are further apart than that. A line's ends and a label's starting point go to the nearest cell, and a half goes to the right, or up. An arc of radius 0 is a dot at its center. Other arcs stay within a cell of the true curve, and one whose radius is over 1e12 cells is refused as `too_far`.

**Dashes.** A dashed line has 4 cells of ink and then a gap of 2, over and over, from its first point. An arc or a graph has the same, give or take a cell, but they may begin anywhere. They may be uneven within 6 cells, counted along each axis, of an end, a break, a sharp turn, or a place where the curve passes between flatter than a diagonal and steeper, or comes very close to a diagonal. Labels and arcs of radius 0 are always solid. A dashed stroke is the solid one with its gaps left out, so it's one stroke, and is refused just when that one is. A gap isn't ink: it covers nothing, crosses nothing, isn't wet and takes no time.

**Pausing.** Each line, arc, label or graph is one stroke, and its `ok` means that it was accepted. The buffer holds 16. When it's full, the server sends the line `pause`, and the `ok` follows once there's room. Don't send the stroke again. A client that keeps sending loses nothing, as long as it reads its replies.

**Order.** Strokes of different colors *cross* if they share a cell, or if in some block of two cells by two, one has both cells of one diagonal and the other has both cells of the other. Only the cells that are left after clipping count. Strokes that cross are drawn in the order sent, and others may be reordered to save pen changes.

**Errors.** A refused command changes nothing. The names are `unknown_command`, `bad_arguments`, `no_sheet`, `sheet_is_open`, `off_paper`, `too_far`, `unknown_letter`, `bad_formula`, `too_detailed`, `not_finished`, `no_such_sheet` and `too_many_sheets`. After `too_long` or `busy`, the server closes the connection. It also does after `unknown_command`, but only if the connection has never opened a sheet.

## Graphs

    graph y = x² − 4
    graph 3sin(2x)/x from -2.5 to 7

**Formulas.** One may begin with `y =`. It has plain decimals, `x`, `pi`, `e`, parentheses, `+ - * / ^`, and `sqrt`, `cbrt`, `abs`, `sin`, `cos`, `tan`, `ln` and `log`, which need parentheses. Angles are radians, and `log` is base 10. `−`, `×`, `÷`, `π` and `²` work too. `^` binds tightest, from right to left, then a leading minus, then `*` and `/`, and then `+` and `-`. A `*` may be left out before a name or `(`, so `1/2x` is half of x, and `2e-1` is `2*e - 1`.

A wrong formula gets `error bad_formula at N` and advice. N counts the line's characters from 1, and is the first thing that can't come there, or one past the end of a formula that stops too soon. A wrong range is `bad_arguments`, and so is a graph with a scale in a window that's one cell wide or high.

**The ink.** This is for a solid graph, and apart from the guesses below. The pen lifts wherever any part of the formula has no value, and nothing joins the two sides of a pole or a jump. Every inked cell is less than a cell from the curve along each axis, and every point of the curve is that near to ink, apart from detail narrower than a millionth of a column. Each column with a value has the cell nearest to it, where a half goes up, and only that cell if the curve is no steeper than a diagonal. Huge values are just clipped.

**Guesses.** A graph is traced with 36 digits, and no number of digits can show that `sin(pi)` is exactly 0. So in deciding whether a formula has a value, a part that can't be told from 0, a whole exponent or a pole at 36 digits counts as one. That's how `x^log(100)` keeps both halves, `sqrt(sin(pi))` is the line y = 0 and `tan(pi/2)` is blank.
- It applies to a divisor, to the base and the exponent of a power, and to what's inside `sqrt`, `cbrt`, `ln`, `log` or `tan`. The base of a plain whole power from 1 to 64 needs no guess. The rest of the formula is then worked out from the guess.
- For a part with no x, it applies all along the graph. But a plain fraction, such as `1-(1+10^-50)`, is worked out exactly, up to about 1,000 digits.
- For a part with x, it applies only at a column's center or edge, or a range's end. So `sqrt(0.09-x^2)` has a value at 0.3.

A wrong guess can give **ink where there's no curve**. `sqrt(1-(1+e^-100))` has no value, but is drawn as y = 0, and `x^(2+e^-100)` gets a left half. `sqrt(x-x-10^-50)` has no value either, but gets a dot in most columns. It can also move ink or leave it out: `10^15cbrt(1+e^-100-1)` is drawn at 0, and not at 3.3, and `10^-44/(1+e^-100-1)` is blank. With `e^-50`, which 36 digits can tell from 0 there, nothing is guessed.

So a guess gets `ok`, with no warning. It's only made in those places, and only if the part is known to within 1e-18. Any other doubt about the ink gets `too_detailed`, as below, and nothing is drawn.

**Limits.** A graph is refused as `too_detailed` if:
- It has over 10,000 cells after clipping, counting those in any gaps.
- Tracing it takes over 30,000,000 units of work, which is about a second. A unit is about one multiplication and one addition of bounds. A sine is about 40, and a root or a general power about 100. They're counted, and never timed. On the widest sheet, `tan(x)` from -10 to 10 takes under a tenth of the limit. Columns outside the graph's range take none.
- The 36 digits leave a doubt that no guess applies to. They may not show where the curve is, as with `sin(10^50x)`. They may be lost from a part with no x, as in `sqrt(10^50+pi-10^50-pi)`. Or they may not show whether there's a value all along a stretch between columns, as in `sqrt(sin(x)^2+cos(x)^2-1)`.

Parts that cancel are usually traced, as in `1/sin(x)^2-1/tan(x)^2` or `e^(1/x)/(1+e^(1/x))`. These are the kinds of graph that are known to run out of work or digits:
- Endless detail, as in `sin(1/x)cos(1/x)`.
- A very long formula over many columns, such as `1^-x+2^-x` and so on to `50^-x`, across the widest sheet.
- Parts that cancel around dozens of poles. On the widest sheet, `1/sin(x)^2-1/tan(x)^2` is drawn from -75 to 75, and refused from -100 to 100.
- Parts that cancel so deeply at a pole that the digits are lost, which takes just one pole. That may happen if fourth or higher powers cancel and leave no pole, as in `1/cos(x)^4-tan(x)^4-2tan(x)^2`. It may also happen if a divisor is a sum that touches 0 without crossing it, as in `1/(1-sin(x))+1/(1+sin(x))-2/cos(x)^2`, or is a multiplied-out fifth power.
- Huge exponentials that cancel, but aren't written alike, as in `e^(2/x)/(1+e^(1/x))^2` or `e^(1/x)e^(-1/x)`, or that only cancel through a root or another function, as in `e^(1/x)/sqrt(1+e^(2/x))`.
- Exponentials that cancel where their exponents pass about 1e16, as in `e^(1/x^3)/(1+e^(1/x^3))`.
- Any huge parts that cancel, in a formula with hundreds of operations or over 6 different exponentials.

## What's proved, and what's tested

These are proved, for every input. None of them says that the server can't panic.

**Placing and clipping**
- A line's ends, a label's starting point and an arc of radius 0 go to the cell nearest to the numbers that were read, with any window and any scale or none, and a half goes to the right, or up. Such a line or arc is only refused as `too_far` if that cell is out of reach. A scale's corners go to the window's.
- Any other arc's center and radius are scaled exactly, and only then rounded to floats.
- A stroke has no cell outside the window that it was sent with, and drawing it colors its own cells and no others.
- Inside the window, a stroke has exactly the cells of the whole shape, as it would be traced with no window and no paper's edge, less the gaps if it's dashed. So clipping never shifts or drops a part that comes back into view. With no scale, a solid or dashed shape that's accepted in two windows has the same cells wherever they overlap, on sheets of any size.
- A graph that's accepted has at most 10,000 cells, and no graph is refused as `too_far`. That its cells follow the formula is only tested.
- Tracing never refuses a graph if none of the window's columns is in its range. Finding those columns is only tested, and so is that paper outside the range makes no difference to any other graph.

**Dashes**
- A dashed stroke has only cells of the solid one, and is refused just when that one is.
- A dashed line leaves out just the last 2 of every 6 steps from its first point, and a label or an arc of radius 0 leaves out nothing.
- Any other arc, or a graph, leaves out the last 2 of every 6 rows where it's judged to be steep, and of every 6 columns elsewhere. That this judgment is right, and so that its dashes are even, is only tested.
- A gap's cells aren't in the stroke. So all that's said here of color, crossing, wet ink and time is about the dashes alone.

**The plotter**
- When it's done, each cell has the color of the last accepted stroke through it, however they were reordered.
- Any two strokes that cross, on a cell or between cells, are drawn in the order that they were accepted.
- Every accepted stroke is either in the buffer or has been drawn once. The plotter is never found idle with a stroke in its buffer, and only turns one away when that's full.
- Once a stroke leaves the buffer, it waits only for a pen change, which takes 1 s, and for wet ink that it would smear. Its time in the buffer has no limit: it may stay for as long as strokes for the pen in use keep coming.
- A stroke takes 10 ms and 4 ms for each cell, and none starts within 3 s of the end of another color's stroke that it crosses or runs right beside. These times are simulated.
- It's done just when every stroke has been drawn and has had 3 s to dry. Its counts of `accepted`, `buffered`, `drawn` and `wet` agree with what it has drawn, and when.

**Sheets and connections**
- Each command gets just one reply, apart from `pause`, before the next line is read, unless the connection ends first.
- The parser is given each line as it was read, apart from a byte order mark at the start of the first.
- A line that the parser refuses changes nothing. Once a connection has opened a sheet, the server goes on reading after such a line, unless the reply can't be sent.
- A stroke goes to the connection's open sheet with the pen, style, window and scale that were last chosen, and is never accepted twice.
- A line, arc or label that isn't refused is always offered to that sheet. So is a graph, if its tracing runs to the end. That tracing isn't given up, except at a shutdown, is only tested.
- A stroke gets `ok` only if it was accepted, and then gets it once. It gets at most one `pause`, and only if the buffer is full.
- A connection only draws on a sheet that it opened. An ended sheet takes no more strokes. Opening, drawing on, ending or looking at one sheet leaves all the others alone.
- `finish` only replies `ok`, and `fetch` only gives out a sheet, once that has ended and is drawn and dry. The fetched grid has, in each cell's place, the letter of the last accepted stroke through it.
- A sheet that ends is marked as cut short, unless the connection that opened it ended it with `finish`. By then, every earlier stroke has been accepted or refused. Once `finish` is carried out, the sheet is never marked, even if its client doesn't wait. A mark is never removed, and a marked sheet's status ends with it.
- No sheet is discarded while it's open, or for an hour after that.

Those about connections are proved for one connection, and those about sheets for one change. They rely on Stet's `shared_state` to keep each change once and in turn, and to store the sheets faithfully. A reply counts as given once it's handed to the listener, so a client that hangs up may have strokes drawn whose `ok` it never saw.

**Only tested**
- Parsing, reading a number's text as its exact value, and which numbers, scales, arcs and labels are accepted.
- The shapes of letters, and that a traced arc is within a cell of the true curve. That's compared at many scales, and for circles of any radius up to the limit.
- Reading a formula, and all the rules for a graph's ink, including that none is where the curve isn't. The arithmetic is compared with exact fractions and known values, and everyday and random formulas are compared with points worked out in plain floats. Identities and ratios of exponentials, in many spellings, are compared with their plain forms. Also that a graph is the same in two windows whose scales put points in the same places, which graphs are refused, and that a slow one holds up nobody else.
- That a dashed arc's or graph's dashes and gaps are even. They're measured on random arcs, huge ones and everyday formulas, away from the places where they may be uneven.
- That grouping saves pen changes, and never takes more than drawing in order would. Also the count of pen changes.
- That a new sheet has the size and the settings that it should, and that losing its connection cuts it short, even during a pause. Also that nobody else can end it, and that its id is long.
- That plotters are given the clock's time, that they draw at the same pace however often anyone looks, that a client waits no longer than it has to, and the text of a refusal and the rest of a status, including that an unmarked sheet's has no `cut_short`.
- That the server and its sheets survive a panic while it discards old ones.
- The limits on sheets, and that old ones are discarded. test/load.py runs the built server with 30 students at once and 1000 of the largest sheets. test/memory.py runs it until `open` is refused for lack of memory, and then fills every open sheet's buffer with the largest graphs. It also connects until the reply is `busy`, and checks that one address that takes all it can get leaves room for others.

**Checked as it runs:** that a stroke's cells are on the paper, that a plotter's time never goes back, and that a new sheet's id isn't in use.

## The code

A line goes from src/talk.stet through command.stet, which parses it, to view.stet, which makes a stroke with the help of number.stet, arc.stet, font.stet, geometry.stet and dash.stet. state.stet holds the sheets, and plotter.stet is the machine. NOTES.md has the rules.

For a graph, formula.stet reads the formula, curve.stet says which cells it has, and graph.stet finds those in the window. They rest on bounds on the formula over a range of x, from program.stet, which is built on bounds.stet, series.stet, interval.stet and real.stet, each on the next. spelling.stet adds other spellings of a formula's parts, whose bounds are closer where huge values cancel.
