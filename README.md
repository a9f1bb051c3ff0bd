# deedcheck

A deed describes a parcel of land as a list of *calls*. Each call gives a compass bearing and a
distance, or follows a neighbor's boundary, and together they should lead back to where they began.
When someone retypes a deed, one slip is enough to leave that outline open.

deedcheck is a command that finds those slips. It checks that each outline closes, doesn't cross
itself, matches its stated area and agrees with its neighbors. For one that fails, it lists the
changes to a single call that could explain why, with the most likely first.

## Running it

These three deeds are in examples/maple-ridge.txt. The one for Lot 3 has `154.00` on line 22, where
the original has `145.00`.

```
// Three lots in a row. One number in Lot 3 was mistyped.
parcel Lot 1
  area 0.340 acres
  begin at iron pin
  N 04°15'36" E 152.12
  S 84°41'54" E 91.99 to old oak
  S 04°18'10" E 73.31
  S 10°14'20" W 77.64 to curb mark
  N 86°11'24" W 94.81 to iron pin

parcel Lot 2
  area 12,823 sq ft
  along Lot 1 backward from curb mark to old oak
  S 84°40'37" E 92.70 to fence post
  S 04°19'27" W 147.22 to hydrant
  N 86°13'42" W 89.69

parcel Lot 3
  area 12,700 sq ft
  along Lot 2 backward from hydrant to fence post
  S 84°42'58" E 86.87
  S 04°16'17" W 154.00
  N 86°10'38" W 86.99
```

From the top of the project, build the program and give it the file:

    stet build -o tmp/deedcheck
    tmp/deedcheck examples/maple-ridge.txt

```
examples/maple-ridge.txt:2: Lot 1: ok: closes within 0.009 ft (1 in 54,430), encloses 0.3399 acres
examples/maple-ridge.txt:11: Lot 2: ok: closes within 0.008 ft (1 in 60,070), encloses 12,823.0 sq ft
examples/maple-ridge.txt:18: Lot 3: doesn't close: ends 8.996 ft S 04°14'29" W of its beginning (1 in 53)
  1. examples/maple-ridge.txt:22: swapped digits
     change S 04°16'17" W 154.00 to S 04°16'17" W 145.00
     closes within 0.006 ft, matches the stated area
3 parcels: 2 ok, 1 failed
```

Lot 3 ends about 9 feet from where it began, which is its *gap*. "1 in 53" says that the way around
it is only 53 times that gap. Swapping two digits on line 22 would close it and give it its area.

Name any number of files, whose parcels may refer to each other, or none to read standard input.
They're never changed.

| Option | Default | Meaning |
|-|-|-|
| `-t`, `--tolerance FEET` | 0.05 | How far an outline may end from its beginning |
| `--ratio N` | none | Judge closing by 1 in N, in place of the feet |
| `--area-margin PERCENT` | 0.1 | How far an area may be from the stated one |
| `--top N` | 3 | How many corrections to show for each parcel |

The command exits with 0 if every parcel passes, 1 if any fails, 2 if the options or the input can't
be read, and 3 if the report can't be written.

With `--ratio`, an outline closes if it closes exactly, or if its "1 in" figure, rounded as the
report prints it, is N or more. That can be stricter than the feet as well as looser. The way around
counts followed lines, and a curve by its arc. `--tolerance` then only sets the feet for a curve's
fit and for shared corners. N is a whole number from 100 to 1,000,000, written without commas.

## Writing deeds

```
parcel Lot 1
  area 0.23 acres            // optional, in acres or sq ft
  begin at iron pin          // optional
  N 12°30'00" E 100.00       // a bearing, and a distance in feet
  S 77-30-00 E 100 to oak    // "to" names the corner where a call ends
  S 12 30 W 100 ft to curb
  N 77°30' W 100

parcel Lot 2
  along Lot 1 backward from curb to oak
  due east 50
  S 12°30' W 100
  due west 50
```

Each statement has its own line, and the last call returns to the beginning. `forward` follows a
neighbor in the order of its own calls, and `backward` goes against it. A corner's name means the
same corner in every parcel. Names may have several words, in any case, but not the words `to`,
`from`, `forward` or `backward`. Commas, semicolons and full stops at the end of a name are no part
of it, so `oak,` is `oak`. Those inside it stay, so `no. 4 rebar` and `no 4 rebar` are two corners.

In a name, ‘ and ’ count as ', and “ and ” as ". Every kind of space counts as a space, and the
invisible characters U+200B to U+200D, U+2060 and U+FEFF are ignored.

Two parcels that name the same two corners have to agree on the line between them.

## Curves

    curve right radius 25.00 arc 39.27 chord S 45°00'00" E 35.36 to PT

`left` or `right` is the way that it turns as it's walked. The radius and the arc are written as
distances are, and the chord as any course is, `due` included. All four are needed, in that order,
or the line is unreadable, so a curve that a deed gives with no chord, or only by its central angle,
has to be worked out first. `to` is optional. An outline with a curve needs only two lines.

Closing and shared corners go by the chord, and the "1 in N" counts the arc. A curve turns through
θ = arc ÷ radius, in radians. It fits if that's under a full circle, and 2 × radius × sin(θ/2), to
the thousandth, is within the tolerance of the typed chord. One that doesn't fit fails every parcel
that has it, written or followed.

Area, crossing and overlap go by the circular arc that joins the chord's ends and turns through θ,
which may be over half a circle. If θ is over three quarters of a circle, they go by the longer arc
of the typed radius that joins those ends, unless the radius is too short to join them.

Where a curve and the line next to it come to a sharp point, they may touch or cross beside their
corner, as long as they stay within 0.01 ft of each other up to there. Following a curve backward
turns its chord half a circle, and swaps left and right.

## Overlaps

A parcel overlaps a neighbor that it follows when the two lie on the same side of the followed
lines, as when `forward` is typed for `backward`. If it states no area, it fails. A parent tract or
an easement overlaps on purpose: to pass one, state its area, which is then checked as usual.

## Corrections

A correction is a lead to check against the original deed, since several may fit equally well. The
program tries a reversed direction (of a bearing, or around a neighbor), north for south, east for
west, swapped digits, a misplaced decimal point, minutes swapped with degrees or seconds, and one
wrong, extra or dropped digit.

Corrections that leave nothing else wrong come first, then those that also close a neighbor, then
the more telling kinds of slip, and then the smaller gaps. Of those that leave something wrong,
fewer faults come first, and a crossing last.

The wrong way around a neighbor can also bring a lot to one of its corners a second time, or leave
it too few lines. Then only swaps of forward and backward are tried.

A bearing that's typed with `due` has no digits, so its only slips are the other three directions.
The opposite one is a reversed direction, and the other two are a wrong direction, which ranks
with it.

A correction changes one part of a curve, and shows that part as it's written in the deed. The chord
has the slips of any course, and the radius and the arc those of a distance. Left and right mixed up
ranks with a reversed direction. A new radius, arc or side has to mend everything, and is withheld
if it would make a parcel that passes cross itself or miss its area. Of changes to one curve that
tie, the closer fit comes first, before any rounding.

With a ratio, an arc counts toward closing. So a longer one that fits is also suggested for an open
outline that it closes, even if it leaves another fault, and a shorter one is withheld if it would
open a neighbor.

## Limits

Some mistakes pass with no warning:
- An area needs a line of its own. On a heading, `area 9,999 sq. ft.` is only part of the name, so
  it isn't checked.
- Look-alikes other than curly quotes and odd spaces make different names. So a dash isn't a hyphen,
  a prime (′) isn't an apostrophe, and a Cyrillic letter isn't a Latin one.
- Corners aren't checked around a ring of parcels. Three that each share one corner with the next
  pass, however far apart they put those corners.
- Two deeds that each write out a shared curve are compared by its chord alone, so they may give it
  different shapes.
- Overlaps are only looked for along followed lines. Parcels may cover the same ground if neither
  follows the other, or if they only do so away from those lines.
- A swap of forward and backward moves the parcels that follow that call. It can make one of them
  miss its stated area, and the correction doesn't say so.

A ratio can allow a large gap, which has two more effects:
- If an outline closes by the ratio, its true chord isn't suggested when that would widen the gap.
- A last call that's shorter than the gap can make a crossing, so the verdict can depend on where
  the deed begins.

## Speed

20,000 ordinary lots take under a second, with or without curves. 1,000 lots that all fail along a
road of 1,000 curves take 3 to 5 seconds, and twice as many take four times as long. Five things are
much slower:
- Ranking corrections for one very long outline takes up to about 2 seconds for 500 calls. For 2,000
  it takes up to 25 seconds, or 90 if the outline is a strip that runs north and south.
- A lot that goes the wrong way around a long road has all of the road's calls, and unless it closes
  exactly, their slips are listed again for each lot. 200 such lots on a road of 200 curves take 2
  seconds, and 1,000 on a road of 1,000 take 45.
- A ratio allows a very long outline a gap of several feet. If it fails with a gap of about that
  size, thousands of changes close it, and each is checked, as with a tolerance that wide. That
  takes 40 seconds for 4,000 calls, and nearly 2 minutes for 2,000 curves.
- If a parcel overlaps a neighbor that fails too, each of its curves is tried in every shape that
  fits. With 250 flat curves among 500 calls, that takes 45 seconds.
- All the deeds that are linked to a call are resolved again before its direction is questioned, if
  another parcel follows that call, or follows any line at second hand through a broken parcel. That
  only shows in one long chain of lots: 400 that all go the wrong way take 25 seconds, and 20,000
  with a tenth wrong and such a broken parcel take 2 minutes.

## What's proved, and what's only tested

The proofs cover the program's decisions. Reading the text, wording the report and the geometry are
only tested, wherever a rule below relies on them. The geometry is how far north and east a line
goes, the "1 in" figure, the chord and the turn that a radius and an arc give, an outline's area,
crossings and way of going around, and whether two parcels agree about their corners.

These are proved:
- A parcel is called ok exactly when it resolves and passes the checks for fit, closing, crossing,
  area, overlap and shared corners. Listing the neighbors that it could overlap is only tested.
- An outline closes exactly when its gap, to the thousandth of a foot, is within the tolerance. With
  a ratio, it has to close exactly or reach the ratio instead. No parcel is ok with a figure under
  your N, but it's only tested that the ratio is no stricter than that.
- Parcels are only checked if no line was found unreadable, and with the tolerance and any ratio
  that you gave. Once the report is written, the exit code is 0 if they all pass, and otherwise 1.
- Degrees, minutes and seconds are stored without loss.
- A resolved outline has each of its calls once, in the order written, and nothing else. That sound
  deeds do resolve is only tested.
- Following an outline backward gives the same lines as forward, in the opposite order and each
  turned exactly 180°. A curve keeps its radius and arc, and takes just the area that it added. It's
  only tested that an `along` call gets the lines of the neighbor and the direction that it names.
- A correction changes only one call of its outline. One to a curve's side, radius or arc changes
  just one of the three, and moves no chord. None blames a digit in a `due` bearing, though
  remembering which calls those are is only tested.
- Corrections are sorted in the order given above. Finding what they're sorted by is only tested,
  and so is the order of ties.

These are checked on every suggestion as the program runs, and it's proved that none escapes:
- The corrected outline closes.
- A corrected bearing, distance, radius, arc or side opens no other outline that closed.
- A corrected radius, arc or side makes no other parcel that passes cross itself or miss its area.
  Unless it closes an open outline by a ratio, it also leaves an outline whose curves all fit, and
  that doesn't cross itself or miss its area.

These are only tested, mostly on generated deeds and against plain models:
- Each line of a file is either kept as it was typed or reported. Marks at the ends of names, curly
  quotes, odd spaces and invisible characters change no verdict and no correction.
- The true call is among the corrections for each kind of slip, unless a rule withholds it.
- Each printed correction does what it says once it's typed into the deeds, and a swap of forward
  and backward opens no other outline.
- A parcel never disagrees with a neighbor about a line that it follows from it.

## Working on the code

`stet prove` checks the proofs, and `stet test --scripts` runs the tests. NOTES.md has the rules
that must always hold, and the smaller ones that this page leaves out.

In src/, parse.stet reads the deeds, resolve.stet turns their calls into outlines, survey.stet
checks those, and report.stet words the findings. suggest.stet finds the corrections. It judges the
changes that shortlist.stet proposes, asks effect.stet what each would do to the neighbors, and has
ranking.stet put them in order. safety.stet says what the proofs ask of every suggestion.

A module's tests are beside it. Those in src/end_to_end/ run the whole command, and the scripts in
test/ run the built program on large input.
