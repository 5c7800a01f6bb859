#!/bin/sh
# Tries the built program, $PROGRAM, with the real clock. It runs in an empty folder.
set -eu

mkdir park
echo 'show,role,lapse_days
Parade,Drummer,30' > park/roles.csv
echo 'performer,show,role
Ana,Parade,Drummer' > park/performers.csv
echo 'id,date,show,role,note' > park/changes.csv
echo 'id,date,kind,status,performer,show,role,changes
1,2001-01-01,rehearsal,completed,Ana,Parade,Drummer,' > park/log.csv

# Today is the local date. At any hour, one of these zones has another date than UTC does.
for zone in EAST-14 WEST+12; do
  before=$(TZ=$zone date +%F)
  TZ=$zone "$PROGRAM" status park > out
  grep -q -e "On $before" -e "On $(TZ=$zone date +%F)" out
done
grep -q 'not cleared: last renewed 2001-01-01' out

# In a zone where it's now about noon, the morning's show is over, the next is too far along
# to rehearse for, and the evening's is to come.
zone="NOON$(date -u +%H | awk '{ print $1 - 12 }')"
today=$(TZ=$zone date +%F)
echo "date,start,end,show,role,performer
$today,09:00,10:00,Parade,Drummer,Ana
$today,11:00,15:00,Parade,Drummer,Ana
$today,18:00,19:00,Parade,Drummer,Ana" > park/schedule.csv
TZ=$zone "$PROGRAM" update park > out
grep -q '0 safe, 0 fragile, 2 not covered' out
grep -q "By $today 18:00, Ana as Drummer in Parade: helps 1 show" out
test -s park/memory.json

# A link whose file is gone isn't taken for a file that was never there.
rm park/memory.json
for name in away.csv rehearsals.csv memory.json; do
  ln -s gone "park/$name"
  code=0
  "$PROGRAM" update park > out 2> err || code=$?
  test "$code" = 2
  grep -q "$name" err
  rm "park/$name"
  test ! -e park/gone -a ! -e park/memory.json -a ! -s out
done
