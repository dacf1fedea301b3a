# Helpers for the scripts in this folder. The test runner sets PROGRAM and PORT.
set -e
export EDITORS=asha:token-of-editor-asha
trap 'kill "$pid" 2> /dev/null || true' EXIT

give_up() { echo "$1"; exit 1; }

# Opens a connection as file descriptor 3.
connect() { exec 3<> "/dev/tcp/127.0.0.1/$PORT"; }

start_server() {
  mkdir -pm 700 data
  "$PROGRAM" --listen "127.0.0.1:$PORT" > /dev/null 2>> server.log &
  pid=$!
  for _ in $(seq 300); do
    (connect) 2> /dev/null && return
    sleep 0.1
  done
  give_up "the server didn't start: $(tail server.log)"
}

# Sends the requests on standard input over a new connection, and prints all their replies.
talk() (
  connect
  timeout 50 cat <&3 &
  { cat; echo QUIT; } >&3
  wait $!
)

# Like talk, but in editing mode and in the section $1.
edit() { { printf 'EDIT token-of-editor-asha\nSECTION %s\n' "$1"; cat; } | talk; }

# Prints the requests that publish the template $2, beginning with the line $1.
publishing() { printf '%s\n%s\n.\nPREVIEW\nPUBLISH\n' "$1" "$2"; }

# The same, but they stage it.
staging() { printf '%s\n%s\n.\nPREVIEW\nSTAGE\n' "$1" "$2"; }

# Takes what's being checked, what was got, and what was expected.
check() { [ "$2" = "$3" ] || give_up "$1: got ${2:0:300}, and not ${3:0:300}"; }
