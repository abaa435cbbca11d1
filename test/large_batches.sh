#!/bin/sh
# Finds the best peak of batches with tens of thousands of parts, in an optimized build.
set -eu

folder=$(mktemp -d)
trap 'rm -rf "$folder"' EXIT
stet build bench/batches.stet -o "$folder/batches"
timeout 120 "$folder/batches"
