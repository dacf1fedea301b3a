#!/bin/bash
# Checks that the built program keeps what it confirmed through a kill, serves many readers while an
# editor works, replies amid blank lines, runs no command from a web page's POST, releases an
# edition at once, and stops on SIGTERM.
set -e
source "$(dirname "$0")/client.bash"

# Prints the reply to a reader who prefers Tamil, on one line.
ask() {
  printf 'PREFER ta\nSECTION tax\nMESSAGE due fee=1234567.50\n' | talk | sed -n 3,4p | paste -sd ' '
}

in_english='OK 1 en Pay ₹12,34,567.50'
in_tamil='OK 1 ta ₹௧௨,௩௪,௫௬௭.௫௦ செலுத்துக'
translate() { publishing 'TRANSLATE due ta 1' '₹{fee} செலுத்துக'; }

start_server
publishing 'SOURCE due en fee:amount' 'Pay ₹{fee}' | edit tax > /dev/null
check 'before the translation' "$(ask)" "$in_english"
translate | edit tax > /dev/null
check 'after the translation' "$(ask)" "$in_tamil"

code=0
timeout 20 "$PROGRAM" --listen 127.0.0.1:0 2> /dev/null || code=$?
check 'a second server on the same data' $code 3

kill -9 "$pid"
wait "$pid" 2> /dev/null || true
start_server
check 'after a kill' "$(ask)" "$in_tamil"

# Each reply is wholly in one language, while the translation comes and goes.
clients=()
for _ in $(seq 200); do echo 'OUTDATE due ta'; translate; done | edit tax > /dev/null &
clients+=($!)
for reader in $(seq 20); do
  { printf 'PREFER ta\nSECTION tax\n'; yes 'MESSAGE due fee=1234567.50' | head -n 1000; } |
    talk | sed '1,2d; $d' | paste -d ' ' - - > "reader-$reader" &
  clients+=($!)
done
wait "${clients[@]}"
check 'many readers' "$(cat reader-* | grep -cxF -e "$in_english" -e "$in_tamil")" 20000

# Replies are held back while more input is waiting, but blank lines mustn't hold one back forever.
connect
{ echo SECTIONS; yes ''; } | dd bs=1M iflag=fullblock >&3 2> /dev/null &
read -rt 20 reply <&3 || true
kill $! || give_up 'blank lines closed the connection'
exec 3>&-
check 'a request before endless blank lines' "$reply" 'OK 1'

# The server closes this connection early, so both the write and the read may fail.
printf 'POST / HTTP/1.1\r\n\r\nEDIT token-of-editor-asha\nSECTION tax\nREMOVE due\n' |
  talk > /dev/null 2>&1 || true
check 'after a POST' "$(ask)" "$in_tamil"

# A pending edition survives a kill, and Tamil's readers never get English while editions go out.
next_edition() {
  staging 'SOURCE due en fee:amount' "Pay ₹{fee} in week $1"
  staging "TRANSLATE due ta $1" "₹{fee} செலுத்துக $1"
}
next_edition 2 | edit tax > /dev/null
kill -9 "$pid"
wait "$pid" 2> /dev/null || true
start_server
check 'before a release' "$(ask)" "$in_tamil"
for week in $(seq 2 200); do echo "RELEASE due $week"; next_edition $((week + 1)); done |
  edit tax > /dev/null &
releaser=$!
check 'during releases' "$({
  printf 'PREFER ta\nSECTION tax\n'
  yes 'MESSAGE due fee=1' | head -n 50000
} | talk | grep -cx 'OK 1 ta')" 50000
wait $releaser
check 'after them' "$(ask)" "$in_tamil 200"

kill "$pid"
wait "$pid" || give_up "it didn't exit cleanly on SIGTERM"
