#!/bin/sh
# Runs the built program, $PROGRAM, with the real Python. It starts in an empty folder.
set -eu

cat > building.json <<'END'
{
  "name": "Linden",
  "sessions": [{"hours": "17:00-21:00", "popular": true}],
  "households": [{"name": "Åberg", "weeks": "odd"}, {"name": "Ek", "weeks": "even"}]
}
END

"$PROGRAM" building.json 2027 > chart
grep -qxF '  53  Fri  1  Åberg *' chart
grep -qxF '   1  Mon  4  Åberg *' chart
grep -qxF '   2  Mon 11  Ek *' chart

code=0
"$PROGRAM" missing.json 2027 2> errors || code=$?
test "$code" = 1
grep -qF 'no such file' errors

# A chart that couldn't be written mustn't look like a success.
if test -w /dev/full; then
  code=0
  "$PROGRAM" building.json 2027 > /dev/full 2> errors || code=$?
  test "$code" = 1
  grep -qF 'the chart is incomplete' errors
fi
