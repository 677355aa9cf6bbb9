#!/bin/sh
# Puts odd files in a sheet's place, on a real disk and under the built program's limits.
set -eu

cat > e.json <<'END'
{
  "things": [
    {"noun": "mesa", "color": "marron", "column": 0, "level": 0},
    {"noun": "gato", "color": "negro", "column": 0, "level": 1}
  ],
  "sentences": [{
    "subject": {"article": "the_only", "noun": "gato"},
    "place": {"at": ["on", {"article": "the_only", "noun": "mesa"}]}
  }]
}
END

# expect CODE REASON ARGUMENTS...
# The program has to exit with CODE, and give REASON about Luis's file, or say nothing if it's empty.
expect() {
  wanted=$1 reason=$2 code=0
  shift 2
  timeout 10 "$PROGRAM" "$@" > out 2> err || code=$?
  if [ -z "$reason" ]; then [ ! -s err ]; else grep -q "class/Luis.json.*$reason" err; fi &&
    [ "$code" = "$wanted" ] && return
  echo "$* exited with $code, and said: $(cat err)"
  exit 1
}

printed() {
  grep -qx "$1" out && return
  echo "it didn't print \"$1\", but: $(cat out)"
  exit 1
}

is_accepted() {
  expect 0 "" grade e.json class/*.json
  printed "Luis: not started"
  expect 0 "" handout e.json class Luis
  printed "Kept class/Luis.json"
}

expect 0 "" handout e.json class Ana Luis
mv class/Luis.json Luis.json
ln -s ../Luis.json class/Luis.json
is_accepted

is_refused() {
  expect 1 "$1" grade e.json class/*.json
  printed "Ana: not started"
  expect 1 "$1" quiz class/Luis.json
  expect 1 "$1" play e.json class/Luis.json
  expect 1 "$1" handout e.json class Luis Ana
  printed "Kept class/Luis.json"
  printed "Kept class/Ana.json"
}

mv Luis.json class/Luis.json
size=$(wc -c < class/Luis.json)
head -c $((10000000 - size)) /dev/zero | tr '\0' ' ' >> class/Luis.json
is_accepted

printf ' ' >> class/Luis.json
is_refused "too large"

truncate -s 100G class/Luis.json
is_refused "too large"

rm class/Luis.json
mkfifo class/Luis.json
is_refused "a pipe"

rm class/Luis.json
ln -s /dev/zero class/Luis.json
is_refused "a device"

# A sheet that nobody could open isn't handed out.
rm class/Luis.json
sentence=$(grep -e '"subject"' -e '"place"' e.json | tr -d '\n')
{
  sed '/"subject"/,$d' e.json
  yes "$sentence}, {" | head -n 50000
  echo "$sentence}]}"
} > long.json
expect 1 "too large" handout long.json class Luis
[ ! -e class/Luis.json ]

# A link to nothing and a folder are both kept, and nothing is written through the link.
rm class/Ana.json
ln -s ../gone.json class/Ana.json
mkdir class/Luis.json
expect 1 "it's a folder" handout e.json class Ana Luis Eva
printf '%s\n' "Kept class/Ana.json" "Kept class/Luis.json" "Wrote class/Eva.json" | diff - out
diff - err <<'END'
escena: can't grade "class/Ana.json": no such file or folder
escena: can't grade "class/Luis.json": it's a folder
END
[ ! -e gone.json ]
