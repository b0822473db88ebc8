# Checks the batch job's CSV against what its made-up volcano did.
BEGIN {
  FS = ","
  split("0 -0.05 -0.1 -0.2 -0.7 0.1", percent, " ")
}

NR > 1 {
  day = $1; pair = $2; counts = "48,48,0,0,0"; status = "measured"
  if (day == 4 && pair ~ /0/) counts = "48,46,2,0,0"
  if (day == 5) counts = "48,47,0,1,0"
  if (day == 6 && pair ~ /1/) { counts = "48,0,48,0,0"; status = "no_windows" }
  if (day == 7) status = "at_search_limit"
  if (day == 8 && pair ~ /2/) status = "poor_match"

  # A day of this noise scatters the answer by about 0.006%.
  error = $8 - percent[day - 2]
  change_is_right = status == "measured" ? $8 != "" && error > -0.02 && error < 0.02 : $8 == ""
  if ($3 "," $4 "," $5 "," $6 "," $7 != counts || $10 != status || !change_is_right) {
    print "wrong: " $0
    failed = 1
  }
}

END { exit failed || NR != 19 }
