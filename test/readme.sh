#!/usr/bin/env bash
# Runs the example in README.md on the built server, and compares the replies with the ones that it
# shows, apart from their dates and times. It needs the program's path in PROGRAM, and a free port
# in PORT.
set -euo pipefail
readme="$(dirname "$0")/../README.md"
export TZ=UTC TMPDIR="$PWD"

if ! date -d '8 hours' >/dev/null 2>&1; then
  echo "the example needs GNU date" >"$SKIP_FILE"
  exit 0
fi

blocks() { sed -n "/^\`\`\`$1\$/,/^\`\`\`\$/p" "$readme" | grep -v '^```' | sed "s/7000/$PORT/"; }
without_times() { sed -E 's/([A-Z][a-z]{2} )?[0-9]{4}-[0-9]{2}-[0-9]{2}/DATE/g; s/[0-9]{2}:[0-9]{2}/TIME/g'; }

# The first line builds the server, the second starts it, and the rest are the client's.
start=$(blocks bash | sed -n '2s|tmp/main|exec "$PROGRAM"|p')
exec 4< <(eval "$start" 2>server.log)
server=$!
trap 'kill $server' EXIT
read -r -t 30 -u 4 _  # It says that it's listening.

timeout 30 bash -c "$(blocks bash | tail -n +3)" >replies
grep -q '^SHORT 1 ' replies
diff <(blocks text | without_times) <(without_times <replies)
