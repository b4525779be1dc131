#!/bin/sh
set -e
stet build checks/compare.stet -o tmp/compare
tmp/compare
