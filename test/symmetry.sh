#!/bin/sh
set -e
stet build checks/symmetry.stet -o tmp/symmetry
tmp/symmetry
