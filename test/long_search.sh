#!/bin/sh
set -e
stet build checks/long_search.stet -o tmp/long_search
tmp/long_search
