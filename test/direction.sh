#!/bin/sh
# Gives every name, title and note an ending that tries to turn round the words after it, and asks
# Chromium where it has drawn each character. A scene can measure only whole elements.
cd "$(dirname "$0")" || exit
CHROME_PATH=${CHROME_PATH:-$(command -v chromium || command -v chrome-headless-shell)}
if [ -z "$CHROME_PATH" ]; then
  echo "it needs Chromium" >"${SKIP_FILE:?}"
  exit
fi

exec node direction.mjs "${PROGRAM:?}" "${PORT:?}" "$CHROME_PATH"
