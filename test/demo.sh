#!/bin/sh
# Runs the built demo on its sample folder, and on long routes of 864-fiber cable.
set -e

work=$(mktemp -d)
trap 'rm -rf "$work"' EXIT
stet build demo/main.stet -o "$work/demo" >/dev/null

# Takes a folder and an exit code, and reads the expected output from standard input.
expect_check() {
  code=0
  "$work/demo" "$1" >"$work/output" 2>&1 || code=$?
  diff - "$work/output" >"$work/diff" || { head -n 40 "$work/diff"; return 1; }
  test "$code" = "$2"
}

expect_check demo/route 1 <<'END'
sheath F-200, tube blue: "manhole-7.csv":8 has "High School" on green, but "pole-31.csv":4 has "Fire Station" on slate
sheath D-310 has only one end on file, at "pole-31.csv":5
Compared 2 spans on 3 sheets.
END

# Unchecked files come after the other findings, and then those that were passed over.
cp -R demo/route "$work/partial"
: >"$work/partial/cabinet.xlsx"
echo "first,last" >"$work/partial/crew.csv"
head -n 1 demo/route/hub.csv >"$work/partial/vault.csv"
expect_check "$work/partial" 1 <<'END'
sheath F-200, tube blue: "manhole-7.csv":8 has "High School" on green, but "pole-31.csv":4 has "Fire Station" on slate
sheath D-310 has only one end on file, at "pole-31.csv":5
"cabinet.xlsx": it's a workbook and wasn't checked, so save it as CSV UTF-8
"vault.csv": it has no fibers, so there was nothing to check
"crew.csv": it was passed over, since it doesn't look like a sheet
Compared 2 spans on 4 sheets.
END

# A hard link isn't the far end, on a real disk either.
mkdir -p "$work/linked/north"
cp demo/route/hub.csv "$work/linked"
ln "$work/linked/hub.csv" "$work/linked/north/pole.csv"
expect_check "$work/linked" 2 <<'END'
"north/pole.csv": it's the same file as "hub.csv", so it can't be another closure
END

# The photos make the check last long enough for the folder to change under it.
mkdir -p "$work/busy/north" "$work/busy/photos"
for row in a,A,F-1,Bank b,B,F-1,Bank north/c,C,F-2,Bank north/d,D,F-2,Mill; do
  echo "$row" | awk -F, -v folder="$work/busy" '{
    print "closure,sheath,tube,color,name\n" $2 "," $3 ",blue,blue," $4 > (folder "/" $1 ".csv")
  }'
done
(cd "$work/busy/photos" && seq -f %g.jpg 50000 | xargs touch)

(sleep 0.03; : >"$work/busy/photos/new.jpg") &
expect_check "$work/busy" 1 <<'END'
sheath F-2, tube blue: "north/c.csv":2 has Bank on blue, but "north/d.csv":2 has Mill on blue
Compared 2 spans on 4 sheets.
END
wait

# The timing decides whether this one reports the mismatch or fails.
(sleep 0.03; mv "$work/busy/north" "$work/busy/north-done") &
code=0
"$work/demo" "$work/busy" >"$work/output" 2>&1 || code=$?
wait
case $code in
  1) grep -q '^sheath F-2, tube blue: .* has Mill on blue$' "$work/output" ;;
  2) grep -q -e 'changed during the check' -e '^"north/.*no such file' "$work/output" ;;
  *) cat "$work/output"; exit 1 ;;
esac

# The closures form a ring, and every tube of every sheath is rolled by 5.
mkdir "$work/ring"
awk -v folder="$work/ring" -v closures=500 'BEGIN {
  split("blue orange green brown slate white red black yellow violet rose aqua", colors, " ")
  for (closure = 0; closure < closures; closure++) {
    sheet = folder "/" closure ".csv"
    print "sheath,tube,color,name,roll" > sheet
    for (fiber = 0; fiber < 864; fiber++) {
      tube = int(fiber / 12) + 1
      print "S" closure "," tube "," colors[fiber % 12 + 1] ",C" fiber ",5" > sheet
      print "S" (closure + 1) % closures "," tube "," colors[(fiber + 5) % 12 + 1] ",C" fiber "," > sheet
    }
    close(sheet)
  }
}'

expect_check "$work/ring" 0 <<END
Compared 500 spans on 500 sheets.
END

# Another list is passed over however long it is, but a sheet's header at the end of it is found.
awk 'BEGIN {
  print "closure,pole,height"
  for (pole = 0; pole < 500000; pole++) print "MH-" pole ",P-" pole ",35\047 6\""
}' >"$work/ring/poles.csv"
expect_check "$work/ring" 0 <<END
"poles.csv": it was passed over, since it doesn't look like a sheet
Compared 500 spans on 500 sheets.
END

cat "$work/ring/7.csv" >>"$work/ring/poles.csv"
expect_check "$work/ring" 2 <<'END'
"poles.csv":500002: this is a sheet's header, so remove what's above it
END

rm "$work/ring/poles.csv"
echo "S7,73,blue,Extra," >>"$work/ring/7.csv"
expect_check "$work/ring" 1 <<END
sheath S7, tube 73: "6.csv":3 doesn't list blue, but "7.csv":1730 has Extra on blue
Compared 500 spans on 500 sheets.
END

echo "S7,73,teal,Extra," >>"$work/ring/7.csv"
expect_check "$work/ring" 2 <<'END'
"7.csv":1731: the color teal isn't a standard color
END

# One 144-fiber sheath runs through 2,000 closures under one name. The two sides of each closure have
# their rows mingled and their fibers named differently, and one name is wrong.
mkdir "$work/mid-span"
awk -v folder="$work/mid-span" 'BEGIN {
  split("blue orange green brown slate white red black yellow violet rose aqua", colors, " ")
  for (closure = 1000; closure < 3000; closure++) {
    sheet = folder "/" closure ".csv"
    print "closure,sheath,toward,tube,color,name" > sheet
    for (fiber = 0; fiber < 144; fiber++) {
      slot = int(fiber / 12) + 1 "," colors[fiber % 12 + 1]
      name = closure == 2000 && fiber == 13 ? "Wrong" : "C" closure "-" fiber
      if (closure > 1000) print "MH-" closure ",F-1,MH-" closure - 1 "," slot "," name > sheet
      print "MH-" closure ",F-1,MH-" closure + 1 "," slot ",C" closure + 1 "-" fiber > sheet
    }
    close(sheet)
  }
}'

expect_check "$work/mid-span" 1 <<'END'
sheath F-1, tube orange: "1999.csv":29 has C2000-13 on orange, but "2000.csv":28 has Wrong on orange
sheath F-1 toward MH-3000 has only one end on file, at "2999.csv":3: that closure's sheet is missing, or doesn't name it
Compared 1,999 spans on 2,000 sheets.
END

# Everything is wrong here, many times over, and nothing may be left out of the report. Each of the
# sheaths P has every fiber misnamed at its far end, each Q has one end, and each R has four.
awk -v folder="$work/wrong" -v spans=300 'BEGIN {
  split("blue orange green brown slate white red black yellow violet rose aqua", colors, " ")
  split("a b/b c/c/c d/d/d/d", sides, " ")
  for (side = 1; side <= 4; side++) {
    system("mkdir -p \"" folder "/" sides[side] "\"")
    for (span = 1000; span < 1000 + spans; span++) {
      sheet = folder "/" sides[side] "/" span ".csv"
      print "sheath,tube,color,name\nR-" span ",1,blue," > sheet
      if (side == 3) print "Q-" span ",1,blue," > sheet
      for (fiber = 0; side <= 2 && fiber < 864; fiber++) {
        print "P-" span "," 13 + int(fiber / 12) "," colors[fiber % 12 + 1] ",C" side "-" fiber > sheet
      }
      close(sheet)
    }
  }

  for (span = 1000; span < 1000 + spans; span++) {
    for (fiber = 0; fiber < 864; fiber++) {
      row = span ".csv\":" fiber + 3
      color = colors[fiber % 12 + 1]
      printf "sheath P-%d, tube %d: ", span, 13 + int(fiber / 12)
      print "\"a/" row " has C1-" fiber " on " color ", but \"b/b/" row " has C2-" fiber " on " color
    }
  }
  for (span = 1000; span < 1000 + spans; span++) {
    print "sheath Q-" span " has only one end on file, at \"c/c/c/" span ".csv\":3"
  }
  for (span = 1000; span < 1000 + spans; span++) {
    row = span ".csv\":2"
    printf "sheath R-%d has 4 ends on file, ", span
    print "at [\"a/" row ", \"b/b/" row ", \"c/c/c/" row ", \"d/d/d/d/" row "], so fill in toward to pair them"
  }
  print "Compared " spans " spans on 1,200 sheets."
}' >"$work/expected"

expect_check "$work/wrong" 1 <"$work/expected"
