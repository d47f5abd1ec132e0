#!/bin/sh
# Runs bench/batches.stet, which has to be optimized for its times to mean anything.
set -e
folder=$(mktemp -d)
trap 'rm -r "$folder"' EXIT
stet build bench/batches.stet -o "$folder/batches"
timeout 120 "$folder/batches"
