#!/bin/sh
# Starts $REAL_CHROME for test/play.sh, with its network service inside the browser's own process.
# The screenshot tool kills that process and at once removes the profile. A separate network process
# lives a moment longer and saves its state there, which fails the removal with ENOTEMPTY.
exec "$REAL_CHROME" --enable-features=NetworkServiceInProcess2 "$@"
