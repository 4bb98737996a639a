#!/bin/sh
# Runs the built program, $PROGRAM, on a file and on a pipe. It runs in an empty folder.
set -e

head -c 1920000 /dev/zero > blank.raw
"$PROGRAM" blank.raw > plan.csv
cat blank.raw | "$PROGRAM" --bits 24 - >> plan.csv
diff - plan.csv <<'END'
reel,start,end,from,to,arrangement,plan
blank.raw,0,480000,0:00:00.0,0:00:10.0,silent,keep both
reel,start,end,from,to,arrangement,plan
-,0,320000,0:00:00.0,0:00:06.6,silent,keep both
END

# This is the example in README.md.
head -c 1920000 /dev/urandom > noise.raw
"$PROGRAM" --copies listening blank.raw noise.raw > plan.csv
ls listening >> plan.csv
diff - plan.csv <<'END'
reel,start,end,from,to,arrangement,plan
blank.raw,0,480000,0:00:00.0,0:00:10.0,silent,keep both
noise.raw,0,480000,0:00:00.0,0:00:10.0,unrelated,separate
blank.wav
noise.left.wav
noise.right.wav
END

# One writer feeds two named pipes, so both have to be read at once, whatever is named between them.
head -c 8000000 /dev/zero > long.raw
mkfifo first second
timeout 100 tee first < blank.raw > second &
STET_CORES=4 timeout 100 "$PROGRAM" --rate 1000 --max-delay 0 first long.raw second > plan.csv
wait
diff - plan.csv <<'END'
reel,start,end,from,to,arrangement,plan
first,0,480000,0:00:00.0,0:08:00.0,silent,keep both
long.raw,0,2000000,0:00:00.0,0:33:20.0,silent,keep both
second,0,480000,0:00:00.0,0:08:00.0,silent,keep both
END

# The plan has a reel's name byte for byte, even if that's Latin-1 and not UTF-8. The first file is
# cut into parts, and the second is too short for that.
long=$(printf 'l\352er.raw')
short=$(printf 're\353n.raw')
cp blank.raw "$long"
head -c 4 blank.raw > "$short"
"$PROGRAM" "$long" "$short" > plan.csv
diff - plan.csv <<END
reel,start,end,from,to,arrangement,plan
$long,0,480000,0:00:00.0,0:00:10.0,silent,keep both
$short,0,1,0:00:00.0,0:00:00.0,silent,keep both
END

# So does a copy's name. A reel may be behind a link in the folder for copies, and a named pipe is
# refused without being opened, which would wait for a writer.
mkdir copies
ln -s .. copies/tapes
status=0
timeout 100 "$PROGRAM" --copies copies first "copies/tapes/$long" > plan.csv 2> errors || status=$?
test $status = 1
echo 'tapecheck: first: only an ordinary file can be copied' | diff - errors
tail -c +45 "copies/${long%.raw}.wav" | cmp - "$long"
diff - plan.csv <<END
reel,start,end,from,to,arrangement,plan
copies/tapes/$long,0,480000,0:00:00.0,0:00:10.0,silent,keep both
END

# A reel may itself be a link that leads out of the working folder, even if the copies go there.
mkdir work
cd work
ln -s ../blank.raw linked.raw
"$PROGRAM" linked.raw > ../plan.csv
"$PROGRAM" --copies . linked.raw | diff ../plan.csv -
tail -c +45 linked.wav | cmp - ../blank.raw
diff - ../plan.csv <<'END'
reel,start,end,from,to,arrangement,plan
linked.raw,0,480000,0:00:00.0,0:00:10.0,silent,keep both
END
