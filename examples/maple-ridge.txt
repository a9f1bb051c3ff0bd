// Three lots in a row. One number in Lot 3 was mistyped.
parcel Lot 1
  area 0.340 acres
  begin at iron pin
  N 04°15'36" E 152.12
  S 84°41'54" E 91.99 to old oak
  S 04°18'10" E 73.31
  S 10°14'20" W 77.64 to curb mark
  N 86°11'24" W 94.81 to iron pin

parcel Lot 2
  area 12,823 sq ft
  along Lot 1 backward from curb mark to old oak
  S 84°40'37" E 92.70 to fence post
  S 04°19'27" W 147.22 to hydrant
  N 86°13'42" W 89.69

parcel Lot 3
  area 12,700 sq ft
  along Lot 2 backward from hydrant to fence post
  S 84°42'58" E 86.87
  S 04°16'17" W 154.00
  N 86°10'38" W 86.99
