// Whether one outline closes, crosses itself or has its area.
import server/scenarios { CommandResult }
import ../main { deedcheck, nearly, square }

test "a gap over the tolerance fails" with scenarios {
  stdout = """
    <stdin>:1: Nearly: doesn't close: ends 0.05 ft S 53°07'48" E of its beginning (1 in 8,000)
      no correction to a single call was found
    1 parcel: 0 ok, 1 failed

    """
  expect deedcheck("-t 0.01", input: nearly) == CommandResult { exit_code: 1, stdout }
}

test "a crossing is reported with both of its lines" with scenarios {
  input = "parcel Bow\nN 30 E 100\ndue west 50\nS 30 E 100\ndue west 50"
  stdout = """
    <stdin>:4: Bow: crosses itself: S 30°00'00" E 100.00 meets N 30°00'00" E 100.00 of line 2
      no correction to a single call was found
    1 parcel: 0 ok, 1 failed

    """
  expect deedcheck("", input: input) == CommandResult { exit_code: 1, stdout }
}

test "an area has to be within the margin" with scenarios {
  input = square.replace("0.23 acres", "10,100 sq ft")
  stdout = """
    <stdin>:7: Square: encloses 10,000.0 sq ft, but states 10,100 sq ft
      no correction to a single call was found
    1 parcel: 0 ok, 1 failed

    """
  expect deedcheck("", input: input) == CommandResult { exit_code: 1, stdout }
  expect deedcheck("--area-margin 1", input: input).exit_code == 0
}

test "an area margin is a percentage of the stated area" with scenarios {
  input = """
    parcel Inside
      area 10,100 sq ft
      due north 100
      due east 100
      due south 100
      due west 100
    parcel Outside
      area 10,102 sq ft
      due north 100
      due east 100
      due south 100
      due west 100
    """
  stdout = """
    <stdin>:1: Inside: ok: closes exactly, encloses 10,000.0 sq ft
    <stdin>:8: Outside: encloses 10,000.0 sq ft, but states 10,102 sq ft
      no correction to a single call was found
    2 parcels: 1 ok, 1 failed

    """
  expect deedcheck("--area-margin 1", input: input) == CommandResult { exit_code: 1, stdout }
}
