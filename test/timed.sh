#!/bin/sh
# Runs the programs in tests/timed/, which fail if an answer is wrong or slow. A Stet script isn't
# optimized, so this builds each as a user would. They take turns, so that none slows another.
set -eu

folder=$(mktemp -d)
trap 'rm -rf "$folder"' EXIT
for program in large_polynomials sparse_products many_roots repeated_roots; do
  echo "tests/timed/$program.stet"
  stet build "tests/timed/$program.stet" -o "$folder/$program"
  "$folder/$program"
done
