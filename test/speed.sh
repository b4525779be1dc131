#!/bin/sh
set -e
stet build checks/speed.stet -o tmp/speed
tmp/speed
