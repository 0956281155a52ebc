#!/bin/sh
set -e

# Starts a real C program on a block that the package built and edited.

work=$(mktemp -d)
trap 'rm -r "$work"' EXIT

if [ "$(uname -sm)" != "Linux x86_64" ] ||
  ! echo 'int main(void) { return 0; }' | cc -static -x c - -o "$work/probe"; then
  echo "it needs Linux on x86-64, and a C compiler that can link statically" > "$SKIP_FILE"
  exit 0
fi

cc -static -Wl,-e,enter tests/startup/guest.c -o "$work/guest"
stet build tests/startup/main.stet -o "$work/write_stack"
"$work/write_stack" > "$work/stack"
"$work/guest" < "$work/stack" > "$work/seen"

diff - "$work/seen" <<'END'
[/bin/sh][-e][/bin/report][][two words]
[HOME=/][LANG=en_GB.UTF-8][TERM=vt100][TZ=UTC]
UTC 4096 rrrrrrrrrrrrrrrr toy /bin/report
END
