#!/bin/sh
# Has one member write COUNT of the longest notes on a full press, and as many corrections of one
# entry, and then swap its blotters and warp a book once for every 20 of those. Nothing can be
# erased, so every screen and every job at the press has to work afterwards.
cd "$(dirname "$0")" || exit
exec node flood.mjs "${PROGRAM:?}" "${PORT:?}" "${COUNT:-20000}"
