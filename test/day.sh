#!/bin/sh
# Runs a tenth of the terminal's day. The digests cover every report and all that the program read,
# and were recorded before the collector was tuned.
set -e
stet build bench/day.stet -o tmp/day-test
tmp/day-test 5000000 > tmp/day-test.txt
diff - tmp/day-test.txt <<END
40 MiB: 7 collections, 0 fallbacks, 1531539 words live, digest 7311543ad7645e52
20 MiB: 34 collections, 1 fallbacks, 1531539 words live, digest 7ade4cbe430f872a
14 MiB: 68 collections, 44 fallbacks, 1531539 words live, digest 3fc5895df645ff5a
10 MiB: 132 collections, 132 fallbacks, 1531539 words live, digest ab3c7eb21e10ae09
END
