#!/bin/sh
# Asks every question of queues with 100,000 entries, in an optimized build.
set -eu

folder=$(mktemp -d)
trap 'rm -rf "$folder"' EXIT
stet build bench/pool.stet -o "$folder/pool"
"$folder/pool"
