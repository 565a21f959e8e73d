#!/bin/sh
# A first start with no owner says what's missing, and doesn't serve a shop that nobody can enter.
set -e
status=0
timeout 60 "$PROGRAM" 2>log || status=$?
test "$status" = 1
grep -q 'set OWNER_NAME and OWNER_PASSWORD' log
