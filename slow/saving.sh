#!/bin/sh
# Memory mustn't grow with the catalog. Run this from the project's top.
set -eu
mkdir -p tmp
stet build test/saving.stet -o tmp/saving
tmp/saving 300
