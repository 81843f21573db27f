#!/bin/sh
# The tests run as native code, but players get JavaScript. This makes every notebook in that too.
cd "$(dirname "$0")/.." || exit 1
exec stet test site/src/setter.tests --only published --js
