#!/bin/sh
# A Stet script isn't optimized, so this builds the timed jobs as a user would.
set -eu

folder=$(mktemp -d)
trap 'rm -rf "$folder"' EXIT
for jobs in large_polynomials sparse_products many_roots; do
  stet build "bench/$jobs.stet" -o "$folder/$jobs"
  "$folder/$jobs"
done
