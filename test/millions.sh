#!/bin/sh
# The other tests run vector code a lane at a time. This runs the real instructions on millions of
# values, at both vector widths, and the benchmark fails if any result is wrong.
set -e
folder=$(mktemp -d)
trap 'rm -rf "$folder"' EXIT

stet build bench/main.stet -o "$folder/widest"
"$folder/widest" 3000001

stet build bench/main.stet --no-avx512 -o "$folder/narrower"
"$folder/narrower" 3000001
