#!/bin/sh
set -e
# Each build has its own vector code.
stet build checks/compare.stet -o tmp/compare
tmp/compare
stet build checks/compare.stet --no-avx512 -o tmp/compare-narrow
tmp/compare-narrow
