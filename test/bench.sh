#!/bin/sh
# The bench, which makes every call, still builds and runs to its end.
set -e

stet build bench/main.stet -o tmp/bench
timeout 60 tmp/bench cloud 1000 1000
