#!/bin/bash
# Sends the built program the largest requests that it allows, and fills it to its quotas.
set -e
source "$(dirname "$0")/client.bash"

repeat() { yes -- "$1" | head -n "$2" | tr -d '\n'; }
refusals() { grep '^ERR' || true; }

start_server

# The longest preview: 200 opening braces give 199 examples, each with 14,001 lines.
{
  printf 'SOURCE long en n:count\n{n, plural, '
  printf '=%s {} ' $(seq 3 197)
  printf 'one {{n}} other {{n}}} due'
  yes '' | head -n 14001
  printf '.\nPREVIEW\n'
} | edit big > replies
check 'the longest preview' "$(sed -n 4p replies)" "OK $((199 * 14002)) en"
check 'its lines' "$(wc -l < replies)" $((199 * 14002 + 5))

# The longest reply: a name of 1,024 bytes, 200 times.
name=$(repeat x 1024)
publishing 'SOURCE echo en who:name' "$(repeat '{who}' 200)" | edit big > /dev/null
check 'the longest reply' "$(printf 'SECTION big\nMESSAGE echo who=%s\n' "$name" | talk | sed -n 3p)" \
  "$(repeat "$name" 200)"
check 'with its values isolated' \
  "$(printf 'ISOLATE on\nSECTION big\nMESSAGE echo who=%s\n' "$name" | talk | sed -n 4p)" \
  "$(repeat $'\xe2\x81\xa8'"$name"$'\xe2\x81\xa9' 200)"

# The largest message: 32 placeholders with the longest names, and 16 KB in all twelve languages.
names=$(printf "p%02d$(repeat x 61) " $(seq 32))
placeholders=$(printf '%s:amount ' $names)
slots=$(printf '{%s}' $names)
template=$slots$(repeat '\\' $(((16384 - ${#slots}) / 2)))
check 'the largest message' "$({
  publishing "SOURCE wide en $placeholders" "$template"
  for tag in hi bn mr te ta gu ur kn or ml pa; do publishing "TRANSLATE wide $tag 2" "$template"; done
} | edit big | refusals)" ''
check 'its template' "$(echo 'SHOW wide pa' | edit big | sed -n 4p)" "$template"
check 'its reply' "$({
  printf 'PREFER %spa\nSECTION big\nMESSAGE wide' "$(repeat 'a,' 8187)"
  printf " %s=$(repeat 9 64)" $names
  echo
} | talk | sed -n 4p)" "$(repeat "੯,$(repeat '੯੯,' 30)੯੯੯" 32)$(repeat '\' 7136)"

# Its next edition, as large again, is released by the longest request.
template=${template%??}ok
check 'the largest edition' "$({
  staging "SOURCE wide en $placeholders" "$template"
  for tag in hi bn mr te ta gu ur kn or ml pa; do staging "TRANSLATE wide $tag 3" "$template"; done
} | edit big | refusals)" ''
check 'its pending template' "$(echo 'PENDING wide pa' | edit big | sed -n 4p)" "$template"
check 'its release' "$(echo "RELEASE wide 3$(repeat ' pa' 5456)" | edit big | sed -n 3p)" 'OK 0 3'
check 'its live template' "$(echo 'SHOW wide pa' | edit big | sed -n 4p)" "$template"

# All eleven of its translations are carried over a small change.
staging "SOURCE wide en $placeholders" "${template%?}!" | edit big > /dev/null
check 'the largest CARRY' "$(echo 'CARRY wide 4' | edit big | sed -n 3p)" \
  'OK 0 hi bn mr te ta gu ur kn or ml pa'

# A correction and a mark each drop one copy, and a second small change drops them all.
check 'dropping two copies' "$({
  publishing 'TRANSLATE wide hi 3' "${template%?}!"
  printf 'OUTDATE wide bn\nCARRY wide 4\n'
} | edit big | tail -n 4 | paste -sd ,)" 'OK 0 3,OK 0,OK 0 hi,OK 0'
staging "SOURCE wide en $placeholders" "${template%?}?" | edit big > /dev/null
check 'carrying again' "$(echo 'CARRY wide 5' | edit big | sed -n 3p)" \
  'OK 0 hi mr te ta gu ur kn or ml pa'
check 'the release of its copies' "$(echo 'RELEASE wide 5' | edit big | sed -n 3p)" 'OK 0 5'
check 'a carried template' "$(echo 'SHOW wide pa' | edit big | sed -n 4p)" "$template"

# The quotas: 1,000 messages in a section, and 10,000 in all.
fill() { for i in $(seq "$1"); do publishing "SOURCE m$i en $2" "$3"; done; }
check 'a full section' "$(fill 999 "$placeholders" "$slots" | edit big | refusals)" \
  'ERR full a section may have at most 1000 messages'
check 'LIST' "$(echo LIST | edit big | grep -c ':amount$')" 999
check 'STATUS' "$(echo STATUS | edit big | grep -c ' en:live ')" 1000
for section in a b c d e f g h i; do
  check "section $section" "$(fill 1000 '' text | edit $section | refusals)" ''
done
check 'a full server' "$(fill 1 '' text | edit j | refusals)" \
  'ERR full there may be at most 10000 messages'
check 'making room' "$({ printf 'OUTDATE wide pa\nREMOVE wide\nSECTION j\n'; fill 1 '' text; } | edit big | refusals)" ''
check 'SECTIONS' "$(echo SECTIONS | talk | head -n 3 | paste -sd ' ')" 'OK 11 a 1000 b 1000'

# Staged messages fill the same quotas. Section a gets both editions, and b is only staged.
stage_all() { for i in $(seq "$1"); do staging "SOURCE m$i en" later; done; }
check 'second editions' "$(stage_all 1000 | edit a | refusals)" ''
check 'PENDING' "$(echo PENDING | edit a | grep -c ' en:ready ')" 1000
check 'a staged section' "$({ printf 'REMOVE m%s\n' $(seq 1000); stage_all 1000; } | edit b | refusals)" ''
check 'full again' "$({ stage_all 1; fill 1 '' text; } | edit k | refusals | grep -c 'at most 10000 messages')" 2
