#!/bin/sh
# A million readings that repeat unevenly are plotted in 500 MB.
set -e

stet build checks/million.stet -o tmp/million
tmp/million
