#!/bin/sh
# Along a curve, a plot ranks and screens as quickly as the README says.
set -e

stet build bench/curves.stet -o tmp/curves
seed=0
failures=0
for shape in circle rings uneven_rings sheared_rings filled_circle; do
  for size in 200 201; do
    for radius in 1e4 1e9 1e18; do
      seed=$((seed + 1))
      tmp/curves $shape $size $radius $seed || failures=$((failures + 1))
    done
  done
done

echo "$failures of $seed scatters failed"
[ $failures -eq 0 ]

tmp/curves rings 501 1e18 0 > tmp/curves.txt || failures=1
cat tmp/curves.txt
grep -q ': 0 outliers at 1.67$' tmp/curves.txt
[ $failures -eq 0 ]
