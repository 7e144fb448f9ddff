#!/bin/sh
# Tests aren't optimized, so the jobs that are timed get a build of their own.
set -e
stet build bench/deadlines.stet -o tmp/deadlines
tmp/deadlines
