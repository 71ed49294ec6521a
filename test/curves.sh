#!/bin/sh
# Along a curve, a plot ranks and screens as quickly as the README says.
set -e

stet build checks/curves.stet -o tmp/curves
tmp/curves
