#!/bin/sh
# Screening 100,000 readings against a cloud of 1,000 items takes seconds, and not minutes.
set -e

stet build checks/screening.stet -o tmp/screening
timeout 60 tmp/screening
