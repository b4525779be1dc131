#!/bin/sh
set -e
stet build checks/studies.stet -o tmp/studies
STET_CORES=1 tmp/studies > tmp/studies-1.txt
STET_CORES=4 tmp/studies > tmp/studies-4.txt
cmp tmp/studies-1.txt tmp/studies-4.txt ||
  { echo "this doesn't hold: studies are the same on one core and on four"; exit 1; }
