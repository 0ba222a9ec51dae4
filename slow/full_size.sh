#!/bin/sh
# Runs test/large.stet with its memory jobs at their full size. Run it from the project's top.
set -e
stet build test/large.stet -o tmp/large
tmp/large full-size
