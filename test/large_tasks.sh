#!/bin/sh
# Adds 300,000 pieces to the ends of tasks, in an optimized build.
set -eu

folder=$(mktemp -d)
trap 'rm -rf "$folder"' EXIT
stet build bench/tasks.stet -o "$folder/tasks"
timeout 60 "$folder/tasks"
