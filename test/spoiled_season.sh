#!/bin/sh
# Runs the built fit_robustly on seasons of 50,000 seedlings with bad readings, and on one seedling
# of 100,000 readings, with and without trusted days. It also runs it on seedlings of 200 readings,
# which are the longest that the rule on lone culprits covers.
set -e

stet build bench/check_spoiled.stet -o tmp/check_spoiled
tmp/check_spoiled
