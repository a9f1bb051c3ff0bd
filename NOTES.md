# Notes

## Open questions about the spec
- It gives no file format, units or default tolerance. They were chosen for American deeds, in feet.
- It names two kinds of call, so there are no curves. A curve can be typed as its chord, which closes correctly but changes the area.

## Rules that must always hold
1. An outline passes only if it ends within my tolerance of where it began, doesn't cross itself, and matches its stated area.
2. A bearing is kept in whole seconds of arc, exactly as I typed it.
3. Following a neighbor's line backward gives the same lines in the opposite order, each turned exactly half a circle.
4. A suggested correction changes only one call, and if I type it in, the outline closes within my tolerance.
5. A suggested correction never opens a neighbor's outline that closed before.
6. If one common slip is all that keeps an outline from closing, its correction is among the suggestions.
7. Nothing that I typed is skipped or guessed at. What can't be read or resolved is reported with its file and line.
