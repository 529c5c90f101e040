# Classroom Pen Plotter

This is a simulated pen plotter, on which an algebra student can try out a drawing before it goes to the real one. The student sends it formulas, lines, arcs and labels over TCP, in their own coordinates. It scales and clips them to a window, groups the strokes by pen, and waits for wet ink. Anyone with the sheet's id can follow its progress, and fetch it as a grid of colors.

## Graphing a formula

Build the server and start it. `--speed` is from 1, which is real time and the default, to 1000.

    stet build
    tmp/main --listen 127.0.0.1:7475 --speed 10

In another terminal, draw a pair of axes, and then y = x² − 4 in red:

    examples/send.py 127.0.0.1 7475 <<END
    open 25 13
    scale -3 -5 3 7
    line -3 0 3 0
    line 0 -5 0 7
    pen red
    graph y = x^2 - 4
    finish
    fetch
    END

Each command gets a reply. The first has the sheet's id, which is different every time, and the last has the sheet:

    ok ea885702fd162f38baa19d092b44b9ee
    ok
    ok
    ok
    ok
    ok
    ok
    ok 25 13
    ............k............
    ............k............
    r...........k...........r
    .r..........k..........r.
    .r..........k..........r.
    ..r.........k.........r..
    ...r........k........r...
    kkkkrkkkkkkkkkkkkkkkrkkkk
    .....r......k......r.....
    ......rr....k....rr......
    ........rr..k..rr........
    ..........rrrrr..........
    ............k............

You can also run `examples/send.py 127.0.0.1 7475` and type the commands. For a larger drawing, with labels and a circle, add `< examples/graph.txt`.

## Commands

A command is one line, and its reply is `ok …` or `error NAME advice`. A refused command changes nothing. A blank line, or one that begins with `#`, gets no reply.

| Command | What it does |
|-|-|
| `open WIDTH HEIGHT` | Starts a sheet, of 1 to 500 cells on a side, and replies `ok ID`. Cell (0, 0) is at the bottom left. |
| `scale X0 Y0 X1 Y1` | Puts your point (X0, Y0) at the window's bottom left and (X1, Y1) at its top right. Until then, coordinates are cells. |
| `graph FORMULA [from A to B]` | Draws y = FORMULA for every x, or from x = A to a larger B, ends included. |
| `line X0 Y0 X1 Y1` | Draws a line. |
| `arc X Y RADIUS START SWEEP` | Draws an arc around (X, Y), or a dot if the radius is 0. The angles are degrees counterclockwise, from -360 to 360. |
| `label X Y SIZE TEXT` | Writes the rest of the line, with its baseline starting at (X, Y). Letters are 6 × SIZE cells apart, for a SIZE of 1 to 50. It has ASCII and `°±²×÷πθ−√≠≤≥`. |
| `pen COLOR` | Picks `black`, as at first, or `red`, `green`, `blue`, `orange`, `magenta`, `cyan` or `yellow`. |
| `style STYLE` | Makes later lines, arcs and graphs `dashed`, or `solid` as they are at first. |
| `window LEFT BOTTOM RIGHT TOP` | Clips later strokes to these cells, edges included. At first it's the whole sheet. |
| `finish` | Ends the sheet, and replies when it's drawn and dry. |
| `status [ID]` | Replies as in `ok drawing accepted=20 buffered=12 drawn=7 pen_changes=2 wet=310`, where `wet` counts cells. The other states are `idle`, `changing_pen`, `waiting_for_ink`, `drying` and `finished`. |
| `fetch [ID]` | For a finished sheet, replies `ok WIDTH HEIGHT` and then its rows, from the top. A cell is `.` if it's blank, `k` for black, or else its color's first letter. |

Without an ID, `status` and `fetch` are about the connection's latest sheet.

## Formulas

Write a formula as you would in school, as in `graph 3sin(2x)/x from -2.5 to 7`. It may begin with `y =`. It can use plain decimals, `x`, `pi`, `e`, parentheses and `+ - * / ^`, as well as `−`, `×`, `÷`, `π` and `²`. The functions are `sqrt`, `cbrt`, `abs`, `sin`, `cos`, `tan`, `ln` and `log`, and they need parentheses. Angles are radians, and `log` is base 10.

`^` binds tightest, from right to left, then a leading minus, then `*` and `/`, and then `+` and `-`. You may leave out a `*` before a name or `(`, so `1/2x` is half of x, and `2e-1` is `2*e - 1`. A wrong formula gets `error bad_formula at N`, where N is the place in the line where it went wrong.

The pen lifts wherever any part of the formula has no value, and never joins the two sides of a pole or a jump. Huge values are just clipped.

## The fine print

NOTES.md has the rules that are finer still.

**Pausing.** Each line, arc, label or graph is one stroke, and its `ok` means that it was accepted. The buffer holds 16. When it's full, the server sends the line `pause`, and the `ok` follows once there's room. Don't send the stroke again. A client that keeps sending loses nothing, as long as it reads its replies.

**Order.** Strokes of different colors *cross* if they share a cell, or if each has one diagonal of some block of two cells by two. Only the cells that are left after clipping count. Strokes that cross are drawn in the order sent, and others may be reordered to save pen changes.

**Sheets that are cut short.** If a client hangs up, is silent for 10 minutes or sends a line of over 1024 bytes, its connection ends, and so does its open sheet. That sheet's status ends with ` cut_short=yes` from then on. It's still drawn, and like any other, it can be fetched for an hour.

**Numbers.** A coordinate or a radius means exactly the decimal that you wrote, as in `-1.5` or `15e-1`. A point goes to the nearest cell, and a half goes to the right, or up. An arc stays within a cell of the true curve.

**Dashes.** A dashed line repeats 4 cells of ink and a gap of 2, from its first point. An arc or a graph has about the same, but they may begin anywhere. Labels and dots are always solid.

**Errors.** The names are `unknown_command`, `bad_arguments`, `no_sheet`, `sheet_is_open`, `off_paper`, `too_far`, `unknown_letter`, `bad_formula`, `too_detailed`, `not_finished`, `no_such_sheet` and `too_many_sheets`. After `too_long` or `busy`, the server closes the connection. It also does after `unknown_command`, if the connection has never opened a sheet.

**A solid graph's ink.** Every inked cell is less than a cell from the curve along each axis. Every point of the curve is that near to ink, apart from detail narrower than a millionth of a column. Each column with a value has the cell nearest to it, where a half goes up, and only that cell if the curve is no steeper than a diagonal.

**Guesses.** A graph is traced with 36 digits, and no number of digits can show that `sin(pi)` is exactly 0. So where it decides whether there's a value, a part that can't be told from 0, a whole exponent or a pole counts as one. That's how `x^log(100)` keeps both halves and `tan(pi/2)` is blank. A wrong guess gets no warning, and can break the rules for ink: `sqrt(1-(1+e^-100))` has no value, but is drawn as y = 0. A guess counts in the value too, so `10^15cbrt(1+e^-100-1)` is drawn at 0, and not at 3.3.

**Graphs that are refused.** A graph gets `too_detailed` if it has over 10,000 cells after clipping, if it takes more than about a second's work, or if 36 digits leave a doubt that no guess applies to, as in `sin(10^50x)`. Parts that cancel are usually traced, as in `e^(1/x)/(1+e^(1/x))`. These kinds are known to run out of work or digits:
- The curve has endless detail, as in `sin(1/x)cos(1/x)`.
- It has very many waves, as in `sin(500x)^2/(x-11)+cos(500x)^2/(x-12)` on the widest sheet, from -10 to 10.
- The formula is very long and covers many columns, as `1^-x+2^-x` and so on to `50^-x` does across the widest sheet.
- Parts cancel around dozens of poles. On the widest sheet, `1/sin(x)^2-1/tan(x)^2` is drawn from -75 to 75, and refused from -100 to 100.
- Parts cancel so deeply at even one pole that the digits are lost. That may happen with fourth or higher powers, as in `1/cos(x)^4-tan(x)^4-2tan(x)^2`. It may also happen if a divisor is a multiplied-out fifth power, or a sum that touches 0 without crossing it, as in `1/(1-sin(x))+1/(1+sin(x))-2/cos(x)^2`.
- Huge exponentials cancel, but aren't written alike, as in `e^(2/x)/(1+e^(1/x))^2` or `e^(1/x)e^(-1/x)`, or only cancel through a function, as in `e^(1/x)/sqrt(1+e^(2/x))`.
- Exponentials cancel where their exponents pass about 1e16, as in `e^(1/x^3)/(1+e^(1/x^3))`.
- Huge parts cancel in a formula that has hundreds of operations, or over 6 different exponentials.

## What's proved

These are proved for every input. None of them says that the server can't panic.

**Strokes**
- A line's ends, a label's starting point and a dot go to the cell nearest to the numbers that were read, and a scale's corners go to the window's. Any other arc's center and radius are scaled exactly, and only then rounded.
- A stroke has no cell outside its window. Inside, it has exactly the cells that it would have with no clipping, so a clipped curve resumes at the right place.
- A dashed stroke has only cells of the solid one, and is refused just when that one is. A line leaves out the last 2 of every 6 steps, and a label or a dot leaves out nothing. A curve leaves out 2 of every 6 rows where it's judged to be steep, and of every 6 columns elsewhere, but that judgment is only tested.
- A gap isn't part of the stroke, so all that's said here of color, crossing and time is about the dashes alone.
- A graph that's accepted has at most 10,000 cells. It's never refused as `too_far`, and tracing never refuses one that has none of the window's columns in its range. Finding those columns is only tested.

**The plotter**
- Every accepted stroke is either in the buffer or has been drawn once. The plotter is never idle with a stroke in its buffer, and only turns one away when that's full.
- Strokes that cross are drawn in the order that they were accepted, and each cell ends up with the color of the last one through it.
- In simulated time, a pen change takes 1 s, and a stroke takes 10 ms and 4 ms for each cell. No stroke starts within 3 s of the end of another color's that it crosses or runs right beside.
- Once a stroke leaves the buffer, it waits only for its pen and for that ink. Its time in the buffer has no limit.
- The plotter is done just when every stroke is drawn and dry, and its counts of `accepted`, `buffered`, `drawn` and `wet` are right.

**Sheets and connections**
- Each command gets one reply, apart from `pause`, before the next line is read, unless the connection ends first.
- A line that the parser refuses changes nothing. Once a connection has opened a sheet, such a line only ends it if the reply can't be sent.
- A stroke goes to the connection's own sheet, with the pen, style, window and scale that were last chosen. Every shape that isn't refused is offered to that sheet, unless it's a graph whose tracing is stopped.
- A stroke is never accepted twice, and gets `ok` only if it was accepted. It gets at most one `pause`, and only if the buffer is full.
- Nobody else can draw on a sheet, and an ended one takes no more strokes. Using one sheet leaves the others alone, and none is discarded until an hour after it ends.
- `finish` only replies `ok`, and `fetch` only gives out a sheet, once that has ended and is drawn and dry. The fetched grid shows the last accepted stroke through each cell.
- A sheet that ends is marked as cut short, for good, unless its own connection ended it with `finish`.

The proofs about connections are for one connection, and those about sheets are for one change. They rely on Stet's `shared_state` to make each change once and in turn. A reply counts as given once it's handed to the listener, so a client that hangs up may have strokes drawn whose `ok` it never saw.

## What's only tested

- **That a graph's cells follow its formula is only tested.** Everyday and random formulas are compared with points worked out in plain floats, and identities with their plain forms. Tests also check which graphs are refused, that paper outside a graph's range makes no difference, that tracing is only stopped by a shutdown, and that a slow graph holds up nobody else.
- Reading commands, numbers and formulas is only tested. So are the words of a refusal and of a status, and which numbers, scales, arcs and labels are accepted.
- Tests check the shapes of letters, that an arc is within a cell of the true curve, and that a curve's dashes are even. They also check that a graph is the same in two windows whose scales put points in the same places.
- Tests check that grouping saves pen changes, that those are counted, that plotters keep to the clock, and that a client waits no longer than it has to.
- Tests check that a new sheet has the right size and settings and a long id, that nobody else can end it, and that losing its connection cuts it short.
- The limits on sheets, memory and connections are only tested, and so is discarding old sheets, even through a panic. test/load.py and test/memory.py run the built server with a whole class, the largest requests and too little memory.

As it runs, the server also checks that a stroke's cells are on the paper, that a plotter's time never goes back, and that a new sheet's id isn't in use.

## The code

`stet prove` proves the claims, and `stet test --scripts` runs the tests. The code is in src/, with each module's tests beside it. Tests of the whole server are in src/scenes/.

A line goes from talk.stet to command.stet, which parses it, and then to view.stet, which makes a stroke. For that, scale.stet places the shape on the paper, and figure.stet clips and dashes it. state.stet holds the sheets, and plotter.stet is the machine.

For a graph, formula.stet reads the formula, curve.stet says which cells it has, and graph.stet finds those in the window. They get bounds on the formula from evaluator.stet, which runs the programs of program.stet and spelling.stet. Those are built on bounds.stet, series.stet, interval.stet and real.stet, each on the next.
