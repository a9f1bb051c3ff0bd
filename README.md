# deedcheck

Checks retyped land descriptions. It resolves the corners and lines that parcels share, and then
checks that each outline closes, doesn't cross itself, matches its stated area and agrees with its
neighbors. For one that fails, it ranks the single slips that could explain why.

## Running it

    stet build -o tmp/deedcheck
    tmp/deedcheck examples/maple-ridge.txt

```
examples/maple-ridge.txt:2: Lot 1: ok: closes within 0.009 ft (1 in 54,430), encloses 0.3399 acres
examples/maple-ridge.txt:11: Lot 2: ok: closes within 0.008 ft (1 in 60,070), encloses 12,823.0 sq ft
examples/maple-ridge.txt:18: Lot 3: doesn't close: ends 8.996 ft S 04°14'29" W of its beginning (1 in 53)
  1. examples/maple-ridge.txt:22: swapped digits
     change S 04°16'17" W 154.00 to S 04°16'17" W 145.00
     closes within 0.006 ft, matches the stated area
3 parcels: 2 ok, 1 failed
```

Name any number of files, whose parcels may refer to each other, or none to read standard input.
They're never changed.

| Option | Default | Meaning |
|-|-|-|
| `-t`, `--tolerance FEET` | 0.05 | How far an outline may end from its beginning |
| `--ratio N` | none | Judge closing by 1 in N, in place of the feet |
| `--area-margin PERCENT` | 0.1 | How far an area may be from the stated one |
| `--top N` | 3 | How many corrections to show for each parcel |

It exits with 0 if every parcel passes, 1 if any fails, 2 if the options or the input can't be read,
and 3 if the report can't be written.

With `--ratio`, an outline closes if it closes exactly, or if its "1 in" figure, rounded as the
report prints it, is N or more. That can be stricter than the feet as well as looser. The way around
counts followed lines, and a curve by its arc. `--tolerance` then only sets the feet for a curve's
fit and for shared corners. N is a whole number from 100 to 1,000,000, written without commas.

## Writing deeds

```
parcel Lot 1
  area 0.23 acres            // optional, in acres or sq ft
  begin at iron pin          // optional
  N 12°30'00" E 100.00       // a bearing, and a distance in feet
  S 77-30-00 E 100 to oak    // "to" names the corner where a call ends
  S 12 30 W 100 ft to curb
  N 77°30' W 100

parcel Lot 2
  along Lot 1 backward from curb to oak
  due east 50
  S 12°30' W 100
  due west 50
```

Each statement has its own line, and the last call returns to the beginning. `forward` follows a
neighbor in the order of its own calls, and `backward` goes against it. A corner's name means the
same corner in every parcel. Names may have several words, in any case, but not the words `to`,
`from`, `forward` or `backward`. Commas, semicolons and full stops at the end of a name are no part
of it, so `oak,` is `oak`. Those inside it stay, so `no. 4 rebar` and `no 4 rebar` are two corners.

In a name, ‘ and ’ count as ', and “ and ” as ". Every kind of space counts as a space, and the
invisible characters U+200B to U+200D, U+2060 and U+FEFF are ignored. Other look-alikes make
different names, with no warning: a dash and a hyphen, a prime (′) and an apostrophe, or a Cyrillic
letter and a Latin one.

Two parcels that name the same two corners have to agree on the line between them. Corners aren't
checked around a ring of parcels: three that each share one corner with the next pass, however far
apart they put those corners.

## Curves

    curve right radius 25.00 arc 39.27 chord S 45°00'00" E 35.36 to PT

`left` or `right` is the way that it turns as it's walked. The radius and the arc are written as
distances are, and the chord as any course is, `due` included. All four are needed, in that order,
or the line is unreadable, so a curve that a deed gives with no chord, or only by its central angle,
has to be worked out first. `to` is optional. An outline with a curve needs only two lines.

Closing and shared corners go by the chord, and the "1 in N" counts the arc. A curve turns through
θ = arc ÷ radius, in radians. It fits if that's under a full circle, and 2 × radius × sin(θ/2), to
the thousandth, is within the tolerance of the typed chord. One that doesn't fit fails every parcel
that has it, written or followed.

Area, crossing and overlap go by the circular arc that joins the chord's ends and turns through θ,
which may be over half a circle. If θ is over three quarters of a circle, they go by the longer arc
of the typed radius that joins those ends, unless the radius is too short to join them.

Where a curve and the line next to it come to a sharp point, they may touch or cross beside their
corner, as long as they stay within 0.01 ft of each other up to there. Following a curve backward
turns its chord half a circle, and swaps left and right.

## Overlaps

A parcel overlaps a neighbor that it follows when the two lie on the same side of the followed
lines, as when `forward` is typed for `backward`. If it states no area, it fails. A parent tract or
an easement overlaps on purpose: to pass one, state its area, which is then checked as usual.

No other overlap is looked for. Parcels may cover the same ground unnoticed if neither follows the
other, or if they only do so away from the followed lines.

## Corrections

It tries a reversed direction (of a bearing, or around a neighbor), north for south, east for west,
swapped digits, a misplaced decimal point, minutes swapped with degrees or seconds, and one wrong,
extra or dropped digit. Corrections that leave nothing else wrong come first, then those that also
close a neighbor, then the more telling kinds of slip, and then the smaller gaps. Of those that leave
something wrong, fewer faults come first, and a crossing last. A correction is a lead to check
against the original deed, since several may fit equally well.

The wrong way around a neighbor can also bring a lot to one of its corners a second time, or leave
it too few lines. Then only swaps of forward and backward are tried.

A bearing that's typed with `due` has no digits, so its only slips are the other three directions.
The opposite one is a reversed direction, and the other two are a wrong direction, which ranks
with it.

A correction changes one part of a curve, and shows that part as it's written in the deed. The chord
has the slips of any course, and the radius and the arc those of a distance. Left and right mixed up
ranks with a reversed direction. A new radius, arc or side has to mend everything, and is withheld
if it would make a parcel that passes cross itself or miss its area. Of changes to one curve that
tie, the closer fit comes first.

With a ratio, an arc counts toward closing. So a longer one that fits is also suggested for an open
outline that it closes, even if it leaves another fault, and a shorter one is withheld if it would
open a neighbor.

## What's proved, and what isn't

The proofs cover the decisions, but not the reading of the text, the geometry or the wording of the
report. So these are only tested, wherever a rule below relies on them: how far north and east a
line goes, the "1 in" figure, the chord that a radius and an arc give, whether a curve is a full
circle, an outline's area, whether it crosses itself, which way it goes around, and whether two
parcels agree about their corners.

Proved about verdicts:
- A parcel is called ok exactly when it resolves and passes the checks for fit, closing, crossing,
  area, overlap and shared corners. All the others are counted as failed.
- With no ratio, an outline closes exactly when its gap, to the nearest thousandth of a foot, is
  within the tolerance.
- With a ratio, a parcel is never ok if its "1 in" figure is under N. An outline closes exactly when
  its gap rounds to nothing or its figure reaches the ratio, but it's only tested that this ratio is
  no stricter than your N.
- A parcel is never ok while one of its curves, written or followed, gives a chord that's more than
  the tolerance from the typed one.
- A parcel with no stated area is never ok if it follows a neighbor forward and they go around the
  same way, or backward and they go opposite ways. That's for a neighbor that closes, doesn't cross
  itself and has only curves that fit. Listing the neighbors that a parcel follows is only tested.
- Parcels are only checked if no line was found unreadable, and with the tolerance and any ratio
  that you gave. Unless the report can't be written, the exit code is then 0 if they all pass, and 1
  if any doesn't.

Proved about outlines:
- Degrees, minutes and seconds are stored without loss.
- A resolved outline has each of its calls once, in the order written, and nothing else. A written
  call is one line, with its own course and any curve, and an `along` call is an unbroken path
  between its two corners. That sound deeds do resolve is only tested.
- Following an outline forward gives its lines in order, from one corner to the other, and never
  fails if the outline is whole and has both corners. Backward gives the same lines in the opposite
  order, each of the same length and turned exactly 180°. It's only tested that an `along` call gets
  these lines from the neighbor that it names, in the direction that it gives.
- A curve that's followed backward keeps its radius and arc, and turns the other way. The area
  between its arc and its chord is exactly the same, with the opposite sign.

Proved about corrections:
- A correction changes one call of the outline that it's for, and no other.
- A correction to a curve's side, radius or arc changes just one of the three, and moves no chord.
- A `due` bearing is only changed as a reversed or a wrong direction, and never for a digit. It's
  only tested that a call typed with `due` is remembered as one, also where it's followed.
- Corrections are sorted in the order given above. Finding what they're sorted by is only tested:
  the faults that each leaves, the neighbors that it closes, its kind and its gap. So is the order
  of ties.

Checked on every suggestion as the program runs, with a proof that none escapes the check:
- The corrected outline closes within the tolerance, or by the ratio if there is one.
- A corrected bearing, distance, radius, arc or side opens no other outline that closed.
- A corrected radius, arc or side makes no other parcel that passes cross itself or miss its area.
  Unless it closes an open outline by a ratio, it also leaves an outline whose curves all fit, and
  that doesn't cross itself or miss its area.

Those three are about an outline's lines. That they still hold once the printed correction is typed
into the text is only tested, and so is that a change between forward and backward opens no other.

Only tested, on generated input:
- Each line of a file is either kept as it was typed or reported, and so is an area or a beginning
  that's run on to another statement.
- Marks at the ends of names change nothing in the report. Curly quotes, odd spaces and invisible
  characters change no verdict and no correction.
- Crossings and areas agree with exact arithmetic and with walks on a grid, and shared corners agree
  with trying every pair. Overlaps agree with testing whose land is beside the followed line.
- With curves, crossings and areas agree with a walk along each arc in small steps. A curve that's
  nearly a circle has the size of its radius.
- The true call is among the corrections, for each kind of slip that's listed above, and is ranked
  no lower than that kind. NOTES.md says when a change between forward and backward is withheld.
- A swap of forward and backward that the rules allow is among the corrections, also where the wrong
  way comes to a corner a second time or leaves too few lines.
- A wrong digit in a curve, or a wrong side, is among the corrections unless a rule withholds it.
- With a ratio, closing and corrections agree with a plain model, and a slip that opens an outline
  is among the corrections, also if it's in an arc.
- Each printed correction is typed into the deeds, and all the parcels are checked again. It
  says "but disagrees with" just if it leaves a disagreement with a neighbor that closed already.
- A parcel never disagrees with a neighbor about a line that it follows from it.

20,000 ordinary lots take under a second, with or without curves. 1,000 lots that all fail along a
road of 1,000 curves take 3 to 5 seconds, and twice as many take four times as long. Five things are
much slower:
- Ranking corrections for one very long outline takes up to about 2 seconds for 500 calls. For 2,000
  it takes up to 25 seconds, or 90 if the outline is a strip that runs north and south.
- A lot that goes the wrong way around a long road has all of the road's calls, and unless it closes
  exactly, their slips are listed again for each lot. 200 such lots on a road of 200 curves take 2
  seconds, and 1,000 on a road of 1,000 take 45.
- A ratio allows a very long outline a gap of several feet. If it fails with a gap of about that
  size, thousands of changes close it, and each is checked, as with a tolerance that wide. That
  takes 40 seconds for 4,000 calls, and nearly 2 minutes for 2,000 curves.
- If a parcel overlaps a neighbor that fails too, each of its curves is tried in every shape that
  fits. With 250 flat curves among 500 calls, that takes 45 seconds.
- All the deeds that are linked to a call are resolved again before its direction is questioned, if
  another parcel follows that call, or follows any line at second hand through a broken parcel. That
  only shows in one long chain of lots: 400 that all go the wrong way take 25 seconds, and 20,000
  with a tenth wrong and such a broken parcel take 2 minutes.
