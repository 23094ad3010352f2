#!/usr/bin/env bash
# Adds the package on an empty cache and runs README.md's example, and fails if that's slow. It goes
# by processor time, which depends little on the number of cores or on what else is running.
set -euo pipefail

# It takes about 25 seconds, and about 400 if it has to prove the package's claims.
limit=150

package=$PWD
work=$(mktemp -d)
trap 'rm -rf "$work"' EXIT
export STET_CACHE=$work/cache
stet new "$work/tool" tool empty > /dev/null
cd "$work/tool"

# Prints README.md's block in this language.
block() { sed -n "/^\`\`\`$1\$/,/^\`\`\`\$/p" "$package/README.md" | sed '1d;$d'; }

first_use() {
  stet add "$package" local/kalman
  block stet > src/main.stet
  stet run | diff <(block text) -
}

TIMEFORMAT=%0U
{ time first_use >&3 2>&3; } 3>&1 2> "$work/seconds"
seconds=$(< "$work/seconds")
echo "the first use took $seconds seconds of processor time, and may take $limit"
(( seconds <= limit ))
