# Reviews

## 2027-01-07, of 7b58493
I read all of the code, and ran the built program on:
- About 4,000 generated blocks of six lots, with curves, followed lines and one wrong digit, by the
  feet and by two ratios. I looked for the true call among the corrections, typed in up to eight for
  each parcel, and compared what each had promised with the new report. Only the bug below showed.
- 20,000 damaged copies of such deeds, with extreme distances and options. None made it panic.
- Odd values of `--ratio`, a file named twice, a folder, a full disk, and its own report as input.
- 500 failing lots along one street (5 s at worst), and 20,000 lots that all name the same two
  corners (21 s).

### Bug: with a ratio, a good correction is said to disagree with a neighbor, or is left out
It happens to a correction of a line that two parcels share by `along`, where the neighbor closes
both before and after. It showed in 32 of the generated blocks, and never without a ratio.

**The false warning.** Run `deedcheck --ratio 10000` on this, where line 3 should be 120.00:

```
parcel Farm
  begin at a
  due north 120.30 to b
  due north 1200.00
  due west 1500.00
  due south 1320.30
  due east 1500.00
parcel Lot 1
  area 7,200 sq ft
  along Farm forward from a to b
  due east 60.00
  due south 120.00
  due west 60.00
```

The right answer for Lot 1 puts 120.03 and 120.00 first, each with "matches the stated area". With
either typed in, both parcels are ok, and README.md says that corrections which leave nothing else
wrong come first. Lot 1 can't disagree with Farm about a line that it takes from Farm. The program
gives both a fault that they don't leave, and puts them under one that makes the lot 45 acres:

```
  1. <stdin>:10: reversed direction
     change forward to backward along Farm
     closes within 0.30 ft, but encloses 1,987,659.0 sq ft
  2. <stdin>:3: swapped digits
     change due north 120.30 to due north 120.03
     closes within 0.03 ft, but disagrees with Farm
  3. <stdin>:3: one wrong digit
     change due north 120.30 to due north 120.00
     closes exactly, but disagrees with Farm
```

**The missing correction.** Run `deedcheck --ratio 10000` on this, where the chord should be 200.00:

```
parcel Farm
  begin at a
  curve left radius 100.00 arc 314.16 chord due north 200.30 to b
  due north 1100.00
  due west 1500.00
  due south 1300.30
  due east 1500.00
parcel Tract
  along Farm forward from a to b
  due east 1500.00
  due south 200.00
  due west 1500.00
```

The right answer for Tract has "change chord due north 200.30 to chord due north 200.00". That's one
wrong digit, it narrows Tract's gap from 0.30 ft to nothing, and with it typed in both parcels are
ok, so no rule in NOTES.md withholds it. The program says "no correction to a single call was found"
for both parcels.

### For the owner to decide
README.md or NOTES.md allows each of these, but each could hurt a user. I ran them all.
1. **An area on a heading can go unchecked.** `parcel Lot 1 area 9,999 sq. ft.` and
   `parcel Lot 2 area: 5 acres` are taken as names, and lots of 6,000 and 6,600 sq ft under them
   are ok. Only "(no area is stated)" hints at it. With `sq ft`, the line would be refused.
2. **A curly apostrophe makes another corner.** One lot has 100 ft from `O'Brien pin` to `oak`, and
   the next has 110 ft from `O’Brien pin` to `oak`. Both are ok. A bearing takes either mark.
3. **Some overlaps pass.** A lot with no area that follows its neighbor on the right side, and then
   cuts 400 sq ft into it elsewhere, is ok. README.md says so, but rule 8 in NOTES.md says "never".
   A second copy of a lot under another name is ok too, and so is a lot that lies on the wrong side
   of its neighbor's line, if it states its area.
4. **Corners aren't checked around a ring.** Three lots that give x to y as 100 ft north, y to z as
   100 ft north, and z to x as 900 ft north are all ok.
5. **A curve that's nearly a circle can fit, and give a wild area.**
   `curve right radius 50.00 arc 314.15 chord due east 0.05`, closed by `due west 0.05`, is ok and
   "encloses 228,720.7 sq ft". A circle of that radius has 7,854.
6. **With a ratio, a slip in a chord may get no correction.** Farm, in the second input above, gets
   none even by itself, since the true chord widens its gap, though it still closes to 1 in 19,048.
7. **With a ratio, the verdict can depend on where a deed begins.** `due north 2000`,
   `due east 2000`, `due south 1999.8`, `due west 2000.4`, `S 45 W 0.3` crosses itself at
   `--ratio 10000`, but is ok with its last call put first.
8. **The slow case for a ratio** in README.md, an outline of 4,000 calls that's 9 ft out, took 77 s.
