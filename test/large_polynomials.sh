#!/bin/sh
# A Stet script isn't optimized, so this builds the timed jobs as a user would.
set -eu

folder=$(mktemp -d)
trap 'rm -rf "$folder"' EXIT
stet build bench/large_polynomials.stet -o "$folder/jobs"
"$folder/jobs"
