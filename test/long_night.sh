#!/bin/sh
# Checks a 13-hour night, without targets or notes, and with both.
# Built this way, it runs several times as fast as a .stet script does.
set -e
stet build test_programs/long_night.stet -o tmp/long_night
tmp/long_night
tmp/long_night targets
