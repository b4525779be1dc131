#!/bin/sh
set -e
# trial.txt records the games that the search plays, so that tuning can change no move unnoticed.
stet build checks/trial.stet -o tmp/trial
tmp/trial > tmp/trial.txt
diff checks/trial.txt tmp/trial.txt ||
  { echo "this doesn't hold: the trial plays the games that were recorded"; exit 1; }
