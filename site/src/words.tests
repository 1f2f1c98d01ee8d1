expect area(0) == "0.00 m²" and area(7) == "0.07 m²" and area(1250) == "12.50 m²"
expect meters(720) == "7.2 m"
expect percent_reachable(Tally { reachable: 999, too_low: 1 }) == 99
expect percent_reachable(Tally {}) == 0
expect [0, 25, 26, 53].map(bed_name) == ["A", "Z", "A2", "B3"]
expect note(Tally { too_far: 4 }) == "Too far, or something is in the way"
expect note(Tally { reachable: 4 }) == "All in reach"
