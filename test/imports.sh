#!/bin/sh
# Runs bench/imports.stet, which has to be optimized for its times to mean anything.
set -e
folder=$(mktemp -d)
trap 'rm -r "$folder"' EXIT
stet build bench/imports.stet -o "$folder/imports"
timeout 120 "$folder/imports"
