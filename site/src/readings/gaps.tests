// Days that are listed with no reading.
import ./helpers { rows_in }

test "a marker for a missing reading isn't knitted" {
  marker = each("-99", "-99.0", "-99.9F", "-9999")
  expect rows_in("2025-01-01, 34\n2025-01-02, {marker}\n2025-01-03, 30")
    == "Jan 1 34°, Jan 2 about 32°, Jan 3 30°"
}
