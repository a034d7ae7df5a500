#!/bin/sh
# test/flood.sh, with more history than one request could hold in memory. Run `stet build` first.
top=$(cd "$(dirname "$0")/.." && pwd) || exit
PROGRAM="$top/tmp/main" PORT="${PORT:-8191}" COUNT=150000 exec "$top/test/flood.sh"
