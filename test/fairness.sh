#!/bin/sh
set -e
stet build checks/fairness.stet -o tmp/fairness
tmp/fairness
