#!/bin/sh
set -e
stet build checks/sure_wins.stet -o tmp/sure_wins
tmp/sure_wins
