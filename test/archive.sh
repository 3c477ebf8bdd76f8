#!/bin/sh
# The other tests run on one thread. This packs lists that are long enough for several cores, at both
# vector widths. The digest is what the plain packer gives on one core.
set -e
folder=$(mktemp -d)
trap 'rm -rf "$folder"' EXIT

stet build bench/archive.stet -o "$folder/widest"
stet build bench/archive.stet --no-avx512 -o "$folder/narrower"
for program in widest narrower; do
  for cores in 1 4; do
    STET_CORES=$cores "$folder/$program" 40000 1 > "$folder/printed"
    grep -x "digest of all the answers: 1946347770" "$folder/printed"
  done
done
