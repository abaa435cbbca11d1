#!/bin/sh
# Runs each program in bench/checks, in an optimized build. One fails if it's slow or wrong.
set -eu

folder=$(mktemp -d)
trap 'rm -rf "$folder"' EXIT

# No task or list may be copied for each piece, whether in the caller or in the package.
stet check bench/checks/tasks.stet > "$folder/check.txt" 2>&1 || { cat "$folder/check.txt"; exit 1; }
if grep repeated-copy "$folder/check.txt"; then exit 1; fi

for source in bench/checks/*.stet; do
  stet build "$source" -o "$folder/program"
  timeout 60 "$folder/program"
done
