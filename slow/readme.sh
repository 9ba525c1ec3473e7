#!/bin/sh
# Adds the package to a new project and runs README.md's first program there, as a newcomer would.
# Run it from the package's folder. It takes about three minutes the first time.
exec test/readme.sh added
