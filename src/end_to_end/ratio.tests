// What --ratio changes, and what it leaves to the feet.
import server/scenarios { CommandResult }
import ../main { deedcheck, nearly, square }

test "a ratio is a whole number from 100 to 1,000,000" with scenarios {
  for good in ["100", "1000000"] {
    expect deedcheck("--ratio {good} deeds.txt", square).exit_code == 0
  }

  for bad in ["99", "1000001", "0", "-100", "10,000", "10_000", "100.0", "1e4", "1:100", ""] {
    outcome = deedcheck("deeds.txt --ratio {bad}", square)
    expect outcome.exit_code == 2 and outcome.stdout == ""
    expect outcome.stderr.lines()[0].contains("--ratio")
  }

  expect deedcheck("--help").stdout.contains("--ratio N")
}

test "one ratio passes a farm, and fails the house lot beside it" with scenarios {
  deeds = """
    parcel Miller Farm
      area 53.6 acres
      N 03°17' E 1320.4
      S 87°52' E 1688.2
      S 01°05' W 1402.7
      N 85°10' W 1742.4
    parcel Lot 1
      due north 120.00
      due east 60.00
      due south 120.30
      due west 60.00
    """
  stdout = """
    deeds.txt:1: Miller Farm: ok: closes within 0.259 ft (1 in 23,759), encloses 53.574 acres
    deeds.txt:7: Lot 1: doesn't close: ends 0.30 ft S 00°00'00" E of its beginning (1 in 1,201)
      1. deeds.txt:10: swapped digits
         change due south 120.30 to due south 120.03
         closes within 0.03 ft
      2. deeds.txt:8: one wrong digit
         change due north 120.00 to due north 120.30
         closes exactly
      3. deeds.txt:10: one wrong digit
         change due south 120.30 to due south 120.00
         closes exactly
    2 parcels: 1 ok, 1 failed

    """
  expect deedcheck("--ratio 10000 deeds.txt", deeds) == CommandResult { exit_code: 1, stdout }
}

test "an outline that closes by a ratio is corrected and checked as usual" with scenarios {
  deeds = """
    parcel Miller Farm
      area 53.6 acres
      N 03°17' E 1320.4
      S 87°52' W 1688.2
      S 01°05' W 1402.7
      N 85°10' W 1742.4
    parcel Miller Farm Again
      area 56.3 acres
      N 03°17' E 1320.4
      S 87°52' E 1688.2
      S 01°05' W 1402.7
      N 85°10' W 1742.4
    """
  stdout = """
    deeds.txt:1: Miller Farm: doesn't close: ends 3374.13 ft S 89°59'45" W of its beginning (1 in 2)
      1. deeds.txt:4: east and west mixed up
         change S 87°52'00" W 1688.20 to S 87°52'00" E 1688.20
         closes within 0.259 ft, matches the stated area
    deeds.txt:8: Miller Farm Again: encloses 53.574 acres, but states 56.3 acres
      no correction to a single call was found
    2 parcels: 0 ok, 2 failed

    """
  expect deedcheck("--ratio 10000 deeds.txt", deeds) == CommandResult { exit_code: 1, stdout }
}

test "a ratio goes by the printed figure, and can be stricter than the feet" with scenarios {
  deeds = """
    parcel Just Out
      due north 149.95
      due east 100.00
      due south 150.00
      due west 100.00
    parcel Rounded In
      due north 149.98
      due east 99.985
      due south 150.03
      due west 99.985
    parcel Small
      due north 60.00
      due east 40.00
      due south 60.03
      due west 40.00
    parcel Exact
      due north 30
      due east 20
      due south 30
      due west 20
    """
  stdout = """
    deeds.txt:1: Just Out: doesn't close: ends 0.05 ft S 00°00'00" E of its beginning (1 in 9,999)
      1. deeds.txt:2: one wrong digit
         change due north 149.95 to due north 149.99
         closes within 0.01 ft
      and 16 more, which a larger --top will show
    deeds.txt:6: Rounded In: ok: closes within 0.05 ft (1 in 10,000), encloses 14,998.2 sq ft (no area is stated)
    deeds.txt:11: Small: doesn't close: ends 0.03 ft S 00°00'00" E of its beginning (1 in 6,668)
      1. deeds.txt:12: one wrong digit
         change due north 60.00 to due north 60.03
         closes exactly
      and 9 more, which a larger --top will show
    deeds.txt:16: Exact: ok: closes exactly, encloses 600.0 sq ft (no area is stated)
    4 parcels: 2 ok, 2 failed

    """
  expect deedcheck("--ratio 10000 --top 1 deeds.txt", deeds)
    == CommandResult { exit_code: 1, stdout }
}

test "a ratio's way around counts followed lines, and a curve by its arc" with scenarios {
  deeds = """
    parcel Pond
      begin at a
      due north 1000.24 to b
      curve right radius 500.0 arc 1570.8 chord due south 1000.0
    parcel Field
      begin at a
      due west 300.0
      due north 1000.0
      due east 300.0 to b
      along Pond backward from b to a
    """
  stdout = """
    deeds.txt:1: Pond: ok: closes within 0.24 ft (1 in 10,713), encloses 392,700.9 sq ft (no area is stated)
    deeds.txt:5: Field: ok: closes within 0.24 ft (1 in 10,834), encloses 300,000.0 sq ft (no area is stated)
    2 parcels: 2 ok, 0 failed

    """
  expect deedcheck("--ratio 10000 deeds.txt", deeds) == CommandResult { stdout }
}

test "with a ratio, the feet still judge a curve's fit" with scenarios {
  deeds = """
    parcel Bend
      due north 1000.30
      curve right radius 800.00 arc 1256.60 chord N 45°00'00" E 1131.40
      due east 500.00
      due south 1800.00
      due west 1300.00
    """
  unfit = """
    deeds.txt:3: Bend: curve doesn't fit: radius 800.00 and arc 1256.60 give a chord of 1131.345, not 1131.40
      1. deeds.txt:3: one wrong digit
         change chord N 45°00'00" E 1131.40 to chord N 45°00'00" E 1131.30
         closes within 0.255 ft
      and 25 more, which a larger --top will show
    1 parcel: 0 ok, 1 failed

    """
  expect deedcheck("--ratio 10000 --top 1 deeds.txt", deeds)
    == CommandResult { exit_code: 1, stdout: unfit }
  stdout = """
    deeds.txt:1: Bend: ok: closes within 0.321 ft (1 in 18,246), encloses 2,202,886.9 sq ft (no area is stated)
    1 parcel: 1 ok, 0 failed

    """
  expect deedcheck("--ratio 10000 --tolerance 0.10 deeds.txt", deeds) == CommandResult { stdout }
}

test "with a ratio, the feet still judge shared corners, but not closing" with scenarios {
  input = "parcel Next\nbegin at D\ndue north 100.2 to C\ndue east 50\ndue south 100.2\ndue west 50"
  files: List<(Str, Str)> = [("square", square), ("next", input)]
  expect deedcheck("--ratio 100 square next", files: files).stdout.count(": disagrees with ") == 2
  expect deedcheck("--ratio 100 -t 0.2 square next", files: files).exit_code == 0
  expect deedcheck("--ratio 8000 -t 0 deeds.txt", nearly).exit_code == 0
  expect deedcheck("--ratio 8001 -t 5 deeds.txt", nearly).exit_code == 1
}

test "a ratio doesn't excuse a real disagreement" with scenarios {
  deeds = """
    parcel East tract
      begin at a
      due north 2000.00 to b
      due east 1500.00
      due south 2000.30
      due west 1500.00
    parcel West tract
      begin at a
      due north 2010.00 to b
      due west 1500.00
      due south 2010.40
      due east 1500.00
    """
  stdout = """
    deeds.txt:3: East tract: disagrees with West tract (deeds.txt:7): a to b is N 00°00'00" E 2000.00 here, but N 00°00'00" E 2010.00 there
      no correction to a single call was found
    deeds.txt:9: West tract: disagrees with East tract (deeds.txt:1): a to b is N 00°00'00" E 2010.00 here, but N 00°00'00" E 2000.00 there
      no correction to a single call was found
    2 parcels: 0 ok, 2 failed

    """
  expect deedcheck("--ratio 5000 deeds.txt", deeds) == CommandResult { exit_code: 1, stdout }
}
