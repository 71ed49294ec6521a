#!/bin/sh
# Screening 100,000 readings against a cloud of 1,000 items takes seconds, and not minutes.
set -e

stet build bench/main.stet -o tmp/bench
timeout 60 tmp/bench cloud 1000 100000 > tmp/screening.txt
cat tmp/screening.txt
grep -q 'screened distances: 100000 in' tmp/screening.txt
