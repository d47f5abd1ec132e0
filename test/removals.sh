#!/bin/sh
# Runs bench/removals.stet, which has to be optimized for its times to mean anything.
set -e
folder=$(mktemp -d)
trap 'rm -r "$folder"' EXIT
stet build bench/removals.stet -o "$folder/removals"
timeout 120 "$folder/removals"
