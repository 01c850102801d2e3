#!/bin/sh
# Runs README.md's example, and compares what it prints with the output that's shown there.
set -e

block() {
  sed -n "/^\`\`\`$1\$/,/^\`\`\`\$/p" README.md | sed '1d;$d'
}

# Inside its own folder, the package has no scope before its name.
mkdir -p tmp/readme
block stet | sed 's|^import catalog/filing|import filing|' > tmp/readme/main.stet
stet run tmp/readme/main.stet > tmp/readme/printed.txt
block text | diff - tmp/readme/printed.txt
