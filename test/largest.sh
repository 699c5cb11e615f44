#!/bin/sh
# Runs the largest label, a very long watch and a very large chart through $PROGRAM.
set -e

"$PROGRAM" explain 'Fl(100)86400s' > out
grep -qF 'White flashes in groups of 100 every 86400 seconds.' out

"$PROGRAM" timeline 'Fl(100)86400s' --flash 0.001 > out
grep -qxF '0.1 s light + 86399.9 s dark = 86400 s' out

# The widest bar has just one cell for each of 200 phases, though every gap's share is two.
"$PROGRAM" timeline 'Fl(100)86400s' --flash 0.001 --gap 850 --width 200 > out
grep -qxF "$(awk 'BEGIN { for (i = 0; i < 100; i++) printf "█·" }')" out

awk 'BEGIN { for (i = 1; i <= 100000; i++) print "on 0.5 off", (i % 100 ? 1 : 86251) }' > watch
"$PROGRAM" identify < watch > out
grep -qxF 'Fl(100)86400s' out

# The same watch, with one gap that may or may not part two groups.
awk 'BEGIN {
  for (i = 1; i <= 100000; i++) print "on 0.5 off", (i % 100 ? (i % 100 == 99 ? 1.5 : 1) : 86250.5)
}' > uneven
"$PROGRAM" identify < uneven > out
grep -qxF 'Fl(99+1)86400s' out
grep -qxF 'It could also be Fl(100)86400s.' out

printf 'name,label,flash,gap\nTimed,Fl(100)86400s,0.5,1\nBare,Fl(100)86400s,,\n' > slow.csv
"$PROGRAM" match --chart slow.csv < watch > out
grep -qxF '2 lights fit within 0.25 s.' out

# One light in 60 is Fl(2)10s.
awk 'BEGIN {
  print "name,label"
  for (i = 0; i < 120000; i++) printf "Light %d,Fl(%d)%ds\n", i, i % 4 + 1, i % 30 + 1
}' > world.csv
"$PROGRAM" match --chart world.csv on 0.5 off 1 on 0.5 off 8 > out
grep -qxF '2,000 lights fit within 0.25 s.' out
test "$(grep -cF 'Fl(2)10s' out)" = 2000

"$PROGRAM" timeline 'VQ(99)+LFl.86400s' > out
grep -qxF '21.8 s light + 86378.2 s dark = 86400 s' out

awk 'BEGIN { for (i = 1; i <= 100000; i++) print "on 0.3 off", (i % 9 ? 0.7 : 6.7) }' > west
"$PROGRAM" identify < west > out
grep -qF 'pass west of it' out

# One light in 60 is Q(2)10s.
sed 's/,Fl(1).*/,Q/; s/,Fl/,Q/' world.csv > quick.csv
"$PROGRAM" match --chart quick.csv on 0.3 off 0.7 on 0.3 off 8.7 --tolerance 0.2 > out
grep -qxF '2,000 lights fit within 0.2 s.' out
