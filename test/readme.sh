#!/bin/sh
# Follows README.md in a new project. An added package has fewer rights than it has here, so no
# other test shows that an importer can build it.
set -e

package=$PWD
work=$(mktemp -d)
trap 'rm -rf "$work"' EXIT

# Prints README.md's block of code in this language.
block() { sed -n "/^\`\`\`$1\$/,/^\`\`\`\$/{/^\`\`\`/!p;}" "$package/README.md"; }

export TMPDIR="$work"
eval "$(block sh)" >/dev/null
block stet >src/main.stet

code=0
stet run src/main.stet >output || code=$?
sed -n 's/^    \(sheath .*\)/\1/p' "$package/README.md" | diff - output
test "$code" = 1

# The example prints unchecked files after the other findings, and then those passed over.
: >route/cabinet.xlsx
echo "\"cabinet.xlsx\": it's a workbook and wasn't checked, so save it as CSV UTF-8" >>output
echo "first,last" >route/crew.csv
echo "\"crew.csv\": it was passed over, since it doesn't look like a sheet" >>output
stet run src/main.stet | diff output -
