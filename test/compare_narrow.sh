#!/bin/sh
set -e
# A build without AVX-512 has vector code of its own.
stet build checks/compare.stet --no-avx512 -o tmp/compare-narrow
tmp/compare-narrow
