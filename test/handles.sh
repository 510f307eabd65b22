#!/bin/sh
# Makes, follows, clears and releases up to five million handles. The benchmark checks each of them.
set -e
stet build bench/handles.stet -o tmp/handles-test
tmp/handles-test 5000000
