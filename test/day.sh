#!/bin/sh
# Runs a tenth of the terminal's day. The digests cover every report and all that the program read,
# so a change that's only for speed has to leave them as they are.
set -e
stet build bench/day.stet -o tmp/day-test
tmp/day-test 5000000 > tmp/day-test.txt
diff - tmp/day-test.txt <<END
40 MiB: 7 collections, 0 fallbacks, 1531539 words live, digest 7311543ad7645e52
20 MiB: 34 collections, 1 fallbacks, 1531539 words live, digest 259d72c3bb551da8
14 MiB: 33 collections, 24 fallbacks, 1531539 words live, digest 5c315a25d4792b8f
10 MiB: 47 collections, 47 fallbacks, 1531539 words live, digest 1bb692f1d069d1c3
END
