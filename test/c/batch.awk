# Checks the batch job's CSV against what its made-up volcano did.
BEGIN {
  FS = ","
  split("0 -0.05 -0.1 -0.2 -0.7 0.1", percent, " ")
}

# The first table has a line for each pair.
NR > 1 && NR <= 19 {
  day = $1; pair = $2; counts = "48,48,0,0,0"; status = "measured"
  if (day == 4 && pair ~ /0/) counts = "48,46,2,0,0"
  if (day == 5) counts = "48,47,0,1,0"
  if (day == 6 && pair ~ /1/) { counts = "48,0,48,0,0"; status = "no_windows" }
  if (day == 7) status = "at_search_limit"
  if (day == 8 && pair ~ /2/) status = "poor_match"

  # A day of this noise scatters the answer by about 0.006%.
  error = $8 - percent[day - 2]
  change_is_right = status == "measured" ? $8 != "" && error > -0.02 && error < 0.02 : $8 == ""
  error_is_right = status == "measured" ? $11 > 0.004 && $11 < 0.009 : $11 == ""
  if ($3 "," $4 "," $5 "," $6 "," $7 != counts || $10 != status || !change_is_right || !error_is_right) {
    print "wrong: " $0
    failed = 1
  }

  if (status == "measured") {
    split(pair, ends, "-")
    add(day ",network"); add(day ",station " ends[1]); add(day ",station " ends[2])
  }
}

function add(figure) {
  weights[figure] += 1 / ($11 * $11)
  sums[figure] += $8 / ($11 * $11)
}

# The second has a line for the network and for each station. Its pairs agree, so their errors give its own.
NR > 21 {
  day = 3 + int((NR - 22) / 4); station = (NR - 22) % 4 - 1
  figure = day "," (station < 0 ? "network" : "station " station)
  offered = station < 0 ? 3 : 2; counts = offered ",0,0,0,0"; status = "measured"
  if (day == 6) counts = station < 0 ? "1,2,0,0,0" : station == 1 ? "0,2,0,0,0" : "1,1,0,0,0"
  if (day == 7) counts = "0,0,0," offered ",0"
  if (day == 8) counts = station < 0 ? "1,0,2,0,0" : station == 2 ? "0,0,2,0,0" : "1,0,1,0,0"
  if (day >= 6) status = day == 7 ? "at_search_limit" : "too_few_pairs"

  # The room is for the rounding of what's printed.
  numbers_are_right = $9 $10 == ""
  if (status == "measured") {
    numbers_are_right = ($9 - sums[figure] / weights[figure]) ^ 2 < 0.0011 ^ 2 &&
      ($10 - sqrt(1 / weights[figure])) ^ 2 < 0.0002 ^ 2
  }

  if ($1 "," $2 != figure || $3 != offered || $4 "," $5 "," $6 "," $7 "," $8 != counts || $11 != status ||
      $12 != "0" || !numbers_are_right) {
    print "wrong: " $0
    failed = 1
  }
}

END { exit failed || NR != 45 }
