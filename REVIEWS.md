# Reviews

## 2027-01-07, of 7b58493
I read all of the code, and ran the built program on:
- About 4,000 generated blocks of six lots, with curves, followed lines and one wrong digit, by the
  feet and by two ratios. I looked for the true call among the corrections, typed in up to eight for
  each parcel, and compared what each had promised with the new report. Only the bug below showed.
- 20,000 damaged copies of such deeds, with extreme distances and options. None made it panic.
- Odd values of `--ratio`, a file named twice, a folder, a full disk, and its own report as input.
- 500 failing lots along one street (5 s at worst), and 20,000 lots that all name the same two
  corners (21 s).

### Bug: with a ratio, a good correction is said to disagree with a neighbor, or is left out
It happens to a correction of a line that two parcels share by `along`, where the neighbor closes
both before and after. It showed in 32 of the generated blocks, and never without a ratio.

**The false warning.** Run `deedcheck --ratio 10000` on this, where line 3 should be 120.00:

```
parcel Farm
  begin at a
  due north 120.30 to b
  due north 1200.00
  due west 1500.00
  due south 1320.30
  due east 1500.00
parcel Lot 1
  area 7,200 sq ft
  along Farm forward from a to b
  due east 60.00
  due south 120.00
  due west 60.00
```

The right answer for Lot 1 puts 120.03 and 120.00 first, each with "matches the stated area". With
either typed in, both parcels are ok, and README.md says that corrections which leave nothing else
wrong come first. Lot 1 can't disagree with Farm about a line that it takes from Farm. The program
gives both a fault that they don't leave, and puts them under one that makes the lot 45 acres:

```
  1. <stdin>:10: reversed direction
     change forward to backward along Farm
     closes within 0.30 ft, but encloses 1,987,659.0 sq ft
  2. <stdin>:3: swapped digits
     change due north 120.30 to due north 120.03
     closes within 0.03 ft, but disagrees with Farm
  3. <stdin>:3: one wrong digit
     change due north 120.30 to due north 120.00
     closes exactly, but disagrees with Farm
```

**The missing correction.** Run `deedcheck --ratio 10000` on this, where the chord should be 200.00:

```
parcel Farm
  begin at a
  curve left radius 100.00 arc 314.16 chord due north 200.30 to b
  due north 1100.00
  due west 1500.00
  due south 1300.30
  due east 1500.00
parcel Tract
  along Farm forward from a to b
  due east 1500.00
  due south 200.00
  due west 1500.00
```

The right answer for Tract has "change chord due north 200.30 to chord due north 200.00". That's one
wrong digit, it narrows Tract's gap from 0.30 ft to nothing, and with it typed in both parcels are
ok, so no rule in NOTES.md withholds it. The program says "no correction to a single call was found"
for both parcels.

### For the owner to decide
README.md or NOTES.md allows each of these, but each could hurt a user. I ran them all.
1. **An area on a heading can go unchecked.** `parcel Lot 1 area 9,999 sq. ft.` and
   `parcel Lot 2 area: 5 acres` are taken as names, and lots of 6,000 and 6,600 sq ft under them
   are ok. Only "(no area is stated)" hints at it. With `sq ft`, the line would be refused.
2. **A curly apostrophe makes another corner.** One lot has 100 ft from `O'Brien pin` to `oak`, and
   the next has 110 ft from `O’Brien pin` to `oak`. Both are ok. A bearing takes either mark.
3. **Some overlaps pass.** A lot with no area that follows its neighbor on the right side, and then
   cuts 400 sq ft into it elsewhere, is ok. README.md says so, but rule 8 in NOTES.md says "never".
   A second copy of a lot under another name is ok too, and so is a lot that lies on the wrong side
   of its neighbor's line, if it states its area.
4. **Corners aren't checked around a ring.** Three lots that give x to y as 100 ft north, y to z as
   100 ft north, and z to x as 900 ft north are all ok.
5. **A curve that's nearly a circle can fit, and give a wild area.**
   `curve right radius 50.00 arc 314.15 chord due east 0.05`, closed by `due west 0.05`, is ok and
   "encloses 228,720.7 sq ft". A circle of that radius has 7,854.
6. **With a ratio, a slip in a chord may get no correction.** Farm, in the second input above, gets
   none even by itself, since the true chord widens its gap, though it still closes to 1 in 19,048.
7. **With a ratio, the verdict can depend on where a deed begins.** `due north 2000`,
   `due east 2000`, `due south 1999.8`, `due west 2000.4`, `S 45 W 0.3` crosses itself at
   `--ratio 10000`, but is ok with its last call put first.
8. **The slow case for a ratio** in README.md, an outline of 4,000 calls that's 9 ft out, took 77 s.

## 2027-01-07, of 714d5ed
The code is the same as in the review above, so I looked where that one didn't. I read all of the
code, and ran the built program on:
- 12,000 generated blocks of up to 12 lots, half of them with a parent tract, and one slip of any
  kind. All passed before the slip. Each of 8,256 open outlines had the true call among its
  corrections, and shuffling the deeds changed no verdict.
- 20,000 blocks with up to three slips and lines followed at second hand, by four tolerances and two
  ratios. I typed in 39,630 corrections. Each closed its outline and opened no other.
- About 22,000 of those blocks with the program as it was before `--ratio` (3726990). Every report
  was the same, as the ticket asks.
- 40,000 sound outlines with tangent curves, such as cul-de-sacs, gores and rings, rounded as deeds
  round them. None was said to cross itself.
- Links, pipes, 3,000 files, UTF-16, closed streams, odd spaces in names, and 10,000 lots in a grid
  with a tenth wrong (5 s).

The false "but disagrees with" of the review above showed again. It did so once without a ratio,
beside a parcel that only went out and back along one path. The three bugs below are new.

### Bug: failing lots along a curved road take minutes
Each of these 1,000 lots states its area as 60 by 120, which leaves out the 18 sq ft of its curve.
The road passes.

```
awk -v n=1000 'BEGIN {
  print "parcel Road\nbegin at p0"
  for (i = 1; i <= n; i++)
    print "curve " (i % 2 ? "left" : "right") " radius 1000.00 arc 60.01 chord due east 60.00 to p" i
  print "due south 50\ndue west " 60 * n "\ndue north 50"
  for (i = 1; i <= n; i++) {
    print "parcel Lot " i "\narea 7200 sq ft"
    print "along Road backward from p" i " to p" i - 1
    print "due north 120\ndue east 60\ndue south 120"
  }
}' | deedcheck
```

It should take seconds. With no areas stated, the same lots pass in 0.2 s, and this is none of the
four slow cases in README.md. The program took the times in the first row. The second is for the
same lots with no areas, and with `forward` typed for `backward` in each.

| Lots | 250 | 500 | 1,000 | 2,000 |
|-|-|-|-|-|
| Wrong areas | 8 s | 29 s | 118 s | stopped after 7 minutes |
| Wrong direction | 7 s | 41 s | 250 s | not run |

It takes a large file with one mistake all through it. With a tenth of 1,000 lots wrong, these took
12 s and 9 s.

### Bug: a wrong direction gets no correction if the wrong way passes another of the lot's corners
This corner lot follows the street on two sides. Line 11 should say `forward`:

```
parcel Street
  begin at a
  due north 100 to b
  due east 100 to c
  due north 50
  due west 150
  due south 150
  due east 50
parcel Lot 1
  area 10,000 sq ft
  along Street backward from a to b
  along Street forward from b to c
  due south 100
  due west 100
```

The right answer has "change backward to forward along Street". With that typed in, Lot 1 closes
exactly and matches its area. NOTES.md says that the swap is suggested if the neighbor closes, as
Street does, and has no exception for this. The program names the right line, but suggests nothing:

```
<stdin>:11: Lot 1: going backward along Street comes to c a second time
```

That happened to 509 of 2,762 wrong directions in blocks that name every corner. In 11 more, the
wrong way left only two lines, and the report was just "an outline needs at least three lines".

### Bug: with `--tolerance 0`, a lot can disagree with its neighbor about the line that it follows
Run `deedcheck --ratio 10000 --tolerance 0` on this:

```
parcel Lot 1
  S 09°49'13" E 87.72
  N 52°43'46" E 737.95
  N 29°52'07" E 135.61 to a
  S 54°28'54" W 822.86 to b
parcel Lot 2
  S 85°30'24" W 105.24
  N 54°24'36" E 1126.94
  S 39°53'49" W 221.01
  along Lot 1 forward from a to b
```

Both should be ok. They close to better than 1 in 379,000, and their only shared line is written
once. NOTES.md allows them their two gaps, which add up to 0.010728 ft, and they differ by
0.010725 ft. The program fails both, and offers 33 corrections to calls that are right:

```
<stdin>:4: Lot 1: disagrees with Lot 2 (<stdin>:6): b to a is N 54°28'54" E 822.856 here, but N 54°28'54" E 822.866 there
```

Both pass with `--tolerance 0.001`, or with Lot 2's last call put first.

### For the owner to decide
The documents allow each of these, but each could hurt a user. I ran them all.
1. **Two lots can draw their shared line as different curves.** One writes a to b as
   `curve right radius 100.00 arc 104.72 chord due north 100.00`, and the lot to its west as
   `due north 100`. They overlap by 906 sq ft, and both are ok. So are two curves with different
   radii that bulge into each other, since shared corners only go by the chord.
2. **A name that looks the same can be another corner.** Two lots that give 100 ft and 110 ft from
   `iron pin` to `oak` are both ok if one `iron pin` has a thin space or a narrow no-break space, or
   ends in a zero-width space. Pasted text can have those. `iron pin; thence` is another corner too.
3. **A correction can fail a parcel that passes, with no warning.** A change of direction moves the
   parcels that follow that call. One of them may then miss its stated area, and the correction
   still only says "closes exactly, matches the stated area". I saw it in blocks with several slips.
