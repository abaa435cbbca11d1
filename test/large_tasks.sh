#!/bin/sh
# Adds 300,000 pieces to the ends of tasks, in an optimized build.
set -eu

folder=$(mktemp -d)
trap 'rm -rf "$folder"' EXIT

# No task or list may be copied for each piece, whether in the caller or in the package.
stet check bench/tasks.stet > "$folder/check.txt" 2>&1 || { cat "$folder/check.txt"; exit 1; }
if grep repeated-copy "$folder/check.txt"; then exit 1; fi

stet build bench/tasks.stet -o "$folder/tasks"
timeout 60 "$folder/tasks"
