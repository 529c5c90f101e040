# Notes

## Open questions
- **One plotter, or one each?** The spec doesn't say whether a class shares the plotter. This is a trial run, so each sheet gets a simulated plotter of its own, and no student waits for another.
- **What counts as "across" wet ink?** Two diagonal lines can cross without sharing a cell. So the pen also keeps off the eight cells around another color's wet ink.
- **Do sheets outlive the server?** The spec asks for no saving, so they're kept in memory, and a restart loses them.

## Rules that must always hold
1. The pen never marks outside my clipping window.
2. A clipped curve resumes at the right place: inside the window, I get just what I'd get without clipping.
3. Reordering never changes which color lies on top: each cell ends up with the color of the last stroke that I sent through it.
4. Every stroke that was accepted is drawn once, even if the buffer filled or I hung up.
5. No stroke is drawn across another color's wet ink.
6. Nobody else can draw on my sheet.
