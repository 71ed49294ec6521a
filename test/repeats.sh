#!/bin/sh
# However a scatter's points repeat, they cost no more memory than the README says.
set -e

stet build checks/repeats.stet -o tmp/repeats
seed=0
failures=0
for scatter in "square 1600" "grid 1600" "circle 500" "parabola 500"; do
  for pattern in even nearly_even random long_tailed few_stuck one_stuck; do
    for mean in 1 10 100; do
      seed=$((seed + 1))
      tmp/repeats $scatter $pattern $mean $seed || failures=$((failures + 1))
    done
  done
done

echo "$failures of $seed scatters failed"
[ $failures -eq 0 ]
