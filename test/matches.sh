#!/bin/sh
set -e
stet build checks/matches.stet -o tmp/matches
tmp/matches
