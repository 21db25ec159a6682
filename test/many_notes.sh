#!/bin/sh
# Checks a night with as many notes as a large store can hold.
set -e
stet build test_programs/many_notes.stet -o tmp/many_notes
tmp/many_notes
