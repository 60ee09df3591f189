#!/bin/sh
# Runs the example in README.md, which has to print exactly the report that's shown there.
. "$(dirname "$0")/helpers.sh"

# Prints the code block that's marked with this language.
block() { sed -n "/^\`\`\`$1\$/,/^\`\`\`\$/p" "$(dirname "$0")/../README.md" | sed '1d; $d'; }

mkdir tmp
ln -s "$PROGRAM" tmp/filefactory
block sh | sh -e > out
expect_text 'files seen'
block text | diff - out
