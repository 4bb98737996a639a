#!/bin/sh
# Runs the built program, $PROGRAM, on a file and on a pipe. It runs in an empty folder.
set -e

head -c 1920000 /dev/zero > blank.raw
"$PROGRAM" blank.raw > plan.csv
cat blank.raw | "$PROGRAM" --bits 24 - >> plan.csv
diff - plan.csv <<'END'
reel,start,end,from,to,arrangement,plan
blank.raw,0,480000,0:00:00.0,0:00:10.0,silent,keep both
reel,start,end,from,to,arrangement,plan
-,0,320000,0:00:00.0,0:00:06.6,silent,keep both
END
