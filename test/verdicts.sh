#!/bin/sh
set -e
stet build checks/verdicts.stet -o tmp/verdicts
tmp/verdicts
