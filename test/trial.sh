#!/bin/sh
set -e
# trial.txt has the games that the search played before it was tuned, so no move may differ.
stet build checks/trial.stet -o tmp/trial
tmp/trial > tmp/trial.txt
diff checks/trial.txt tmp/trial.txt
