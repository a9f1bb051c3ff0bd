# Notes

## Rules that must always hold
1. An outline passes only if it ends within my tolerance of where it began, doesn't cross itself, matches its stated area, and has no curve, written or followed, that doesn't fit. If I give a ratio, that's my tolerance for closing in all of these rules, so no parcel passes whose "1 in" figure is under it.
2. A bearing is kept in whole seconds of arc, exactly as I typed it.
3. Following a neighbor's line backward gives the same lines in the opposite order, each turned exactly half a circle. A curve is still the same arc on the ground, so what it adds to one lot it takes from the other.
4. A suggested correction changes only one call, and if I type it in, the outline closes within my tolerance.
5. A suggested correction never opens a neighbor's outline that closed before.
6. If one common slip is all that keeps an outline from closing, its correction is among the suggestions, unless that would break rule 5. A swap of forward and backward around a neighbor that's open too is withheld unless my stated area confirms it. With a ratio, a longer arc that closes an open outline is such a correction, and is shown with any fault that it leaves. But an arc that doesn't fit its chord, or that spoils a parcel which passes, isn't taken for the slip.
7. Nothing that I typed is skipped or guessed at. What can't be read or resolved is reported with its file and line.
8. A parcel with no stated area never passes while it overlaps a neighbor along the lines that it follows from it. No other overlap is looked for.
9. These change no verdict and no correction: commas, semicolons and full stops at the ends of names, and curly quotes, odd spaces and the invisible characters U+200B to U+200D, U+2060 and U+FEFF anywhere in them.
10. No correction blames a digit in a bearing that I typed as `due`.
11. A parcel never disagrees with a neighbor about a line that it follows from it, and no correction is marked down or withheld for a disagreement that's gone once I type it in.

## Other rules

### Reading deeds
- If any line can't be read, all such lines are listed on standard error. A parcel's name used twice, or minutes or seconds over 59, count as unreadable.
- Files are UTF-8, and lines end with LF or CR LF. A line with another kind of break inside it, such as a lone CR, is unreadable.
- A distance has up to three decimals, and is over 0 and under 100,000,000 feet. A comma may only separate thousands.
- A name runs to the end of its line. One that has an area (`area 5 acres`) or `begin at` inside it is unreadable. Anything else there, such as `(5 acres)` or a course, is just part of the name.
- A name that has only commas, semicolons and full stops is missing, so its line is unreadable. Those marks are only dropped after a name: `due west 60;` and `backward, from` are unreadable too.
- A name is printed as it was first spelled, with plain spaces and no invisible characters. Odd spaces and invisible characters are read the same way anywhere in a line, and a column counts them.

### Following neighbors
- An outline with no curve needs three lines. Every outline comes to each named corner once.
- A corner or a reference that can't be resolved fails only its parcel, and those that need that part of it. But if the corners that a parcel names itself conflict, no part of it can be followed.
- Following a neighbor also takes on the named corners along the way. Two parcels may follow each other, as long as each line is written out somewhere. A call is only resolved whole, so calls that each need a part of the next, in a circle, are all reported.
- If two of a parcel's references pass the same corner, the later one to be resolved is refused. So the order of the deeds can decide which, and whether a parcel that follows one of them resolves.

### Checking outlines
- An open outline isn't checked for anything else but the fit of its curves, and one that crosses itself isn't checked for area. Only one crossing is reported.
- Each curve that doesn't fit is reported once for each parcel that has it, before that parcel's other faults, at the line where it's written. That's so even if the parcel doesn't resolve. Its outline is still checked for closing and shared corners, but not for crossing, area or overlap.
- The "1 in" figure is the way around divided by the gap as it's printed, to the thousandth of a foot, and is rounded to a whole number. A figure that ends in exactly a half nearly always rounds up.
- For crossings and area, the last line is taken to end exactly at the beginning. Lines within 0.0005 ft of each other touch, which counts as crossing, and so does doubling back.
- If the last line is a curve, the area between its arc and its chord still goes by the typed chord, to keep rule 3. One that turns through over three quarters of a circle keeps its typed radius for crossings too, though the gap moves its end.
- A curve doubles back along the one before it if it has the same radius, turns the other way, and by their typed figures stays within 0.01 ft of it until one of them ends, allowing a second for their bearings. So does an outline of two lines that touch all the way.
- An area also matches if it rounds to the stated figure. Acres are read to at least two decimals, so 1 acre means 1.00.
- Two closed outlines agree on the line between two corners if they differ by no more than the tolerance plus their own two gaps, either exactly or with each figure rounded to the thousandth. Otherwise both fail, and each names one neighbor that it disagrees with.
- An overlap is only judged where both outlines close, and neither crosses itself or has a curve that doesn't fit. It's reported once, at the first `along` call that overlaps, and before any disagreement about corners. It doesn't fail the neighbor.

### Corrections
- An outline that closes but fails another check only gets corrections that mend everything, and a changed bearing, distance or chord has to narrow its gap too.
- A change of radius, arc or side needn't narrow the gap, but has to leave its curve fit. It isn't withheld for making another parcel overlap.
- With a ratio, a correction is judged by the way around that it would leave, for its own outline and for each neighbor. So a longer line may close an open outline without narrowing its gap.
- A correction is shown with each fault that it leaves. Any curves that it leaves unfit count as one fault.
- What a correction leaves wrong includes an overlap with a neighbor that it closes, but that neighbor's corners aren't compared until it's typed in. A neighbor that only resolves after the correction isn't compared at all until then.
- A correction to a call that's typed with `due` says `due` on both sides, also for a parcel that follows the call. Other findings print bearings in degrees. A bearing that's typed in degrees, even N 00°00'00" E, never counts as `due`.
- Swapping forward and backward is suggested if the outline or the neighbor that it follows closes, or if it mends everything in a parcel that states its area. A parcel that follows that call moves with it.
- If all that's wrong with a closed outline is a neighbor's curve that doesn't fit, a swap is only suggested if a stated area confirms it.
- If an `along` call comes to a corner a second time, or an outline has too few lines, a swap is tried for each of the parcel's `along` calls, as for an open outline. Those that qualify are listed under its last message, with any fault that they leave, and if none does, nothing is added.
- No swap is tried for a parcel that has a call whose way can't be found, as when it runs into a call of the neighbor's that isn't resolved. The neighbor has to be mended first.
