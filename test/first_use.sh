#!/usr/bin/env bash
# Adds the package on an empty cache and runs README.md's examples, and fails if that's slow. It
# goes by processor time, which depends little on the number of cores or on what else is running.
set -euo pipefail

# It takes about 45 seconds, and over 400 if it has to prove the package's claims.
limit=150

package=$PWD
work=$(mktemp -d)
trap 'rm -rf "$work"' EXIT
export STET_CACHE=$work/cache
stet new "$work/tool" tool empty > /dev/null
cd "$work/tool"

# Prints one of README.md's blocks in this language, counting from 1.
block() {
  awk -v fence="\`\`\`$1" -v wanted="$2" \
    '/^```/ { inside = ($0 == fence && ++count == wanted); next } inside' "$package/README.md"
}

first_use() {
  stet add "$package" local/kalman
  for example in 1 2 3; do
    block stet $example > src/main.stet
    stet run | diff <(block text $example) -
  done
}

TIMEFORMAT=%0U
{ time first_use >&3 2>&3; } 3>&1 2> "$work/seconds"
seconds=$(< "$work/seconds")
echo "the first use took $seconds seconds of processor time, and may take $limit"
(( seconds <= limit ))
