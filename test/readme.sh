#!/bin/sh
# The first example in README.md runs, and prints what the page says that it does.
set -eu
mkdir -p tmp
trap 'rm -f tmp/readme.stet tmp/readme.txt' EXIT

first_block() {
  awk -v fence="\`\`\`$1" 'inside && /^```/ { exit } inside { print } $0 == fence { inside = 1 }' README.md
}

# Inside the package, it's imported by its own name.
first_block stet | sed 's|^import fleet/|import |' > tmp/readme.stet
stet run tmp/readme.stet > tmp/readme.txt
first_block text | diff - tmp/readme.txt
