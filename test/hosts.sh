#!/bin/sh
# Builds the library and its C caller, and checks what the caller prints. It runs in the package's folder.
set -eu

stet build --lib c phone_prompts.stet -o dist/c
cc -O2 -Wall -Wextra -Werror -iquote dist/c hosts/c/say.c dist/c/libphone_prompts.a -pthread -o dist/say
dist/say --vocabulary | cat - hosts/c/phrases.txt > dist/clips.txt

# Usage: check MESSAGE STATUS OUTPUT [OPTION...]. The message may have printf's escapes.
check() {
  message=$1 wanted_status=$2 wanted=$3
  shift 3
  status=0
  output=$(printf '%b' "$message" | dist/say "$@" dist/clips.txt 2>&1) || status=$?
  if [ "$status" != "$wanted_status" ] || [ "$output" != "$wanted" ]; then
    printf 'FAILED: %s\nwanted %s: %s\ngot %s: %s\n' "$message" "$wanted_status" "$wanted" "$status" "$output"
    exit 1
  fi
}

check 'Your hearing aid is ready.' 0 'first: [Your hearing aid] [is ready] 800
repeat: [Your hearing aid] 200 [is ready] 1500'

check '' 0 'first:
repeat:'

check 'Your new earmold is ready.' 1 'no recording: new
no recording: earmold'

check 'Serial number 05B' 0 'first: [serial number] 350 [zero] 150 [five] 150 [letter_b] 350
repeat: [serial number] 700 [zero] 400 [five] 400 [letter_b] 400 [as] 200 [in] 200 [bravo] 700'

check 'The repair costs 15.01' 0 'first: [the repair costs] [fifteen] [pounds] [and] [one] [penny]
repeat: [the repair costs] 200 [fifteen] 200 [pounds] 400 [that] 200 [is] 200 [one] 200 [five] 700 [and] 200 [one] 200 [penny] 200' --pounds

check 'It ships on 3/4' 0 'first: [it ships on] [the] [third] [of] [april]
repeat: [it ships on] 200 [the] 200 [third] 200 [of] 200 [april] 200' --day-first

check 'Call us on 555-0199' 0 'first: [call us on] 350 [five] [five] [five] 350 [zero] [one] [nine] [nine] 350
repeat: [call us on] 700 [five] 200 [five] 200 [five] 700 [zero] 200 [one] 200 [nine] 200 [nine] 700'

# A megabyte of a real message, and of some that make a reader look ahead, takes about a second.
for part in 'Serial number 00B15 $115.50, 3/4/2027. Call us on 555-010-0199. ' 'sn:x:' '1 ' '1-' 'fifty ' \
  'serials (left): 1:right,(left (' 'serial x at (1) 2 ' '1--' 'S.N.x*' 'SER NO ' 'a1/SN.' \
  'Ser. Nos. Left: 15. Right: 50. Model/S.N. 15 is £1.50p/mo. ' 'SER.#' '/sn#$5/mo' \
  "sn:$(printf '%070d' 0 | tr 0 a)/SER#"; do
  yes "$part" | tr -d '\n' | head -c 1000000 > dist/long.txt
  timeout 60 dist/say dist/clips.txt < dist/long.txt 2>&1 > /dev/null |
    sed 's/^no recording: //' | cat dist/clips.txt - > dist/all.txt
  timeout 60 dist/say dist/all.txt < dist/long.txt > /dev/null
done

# A pound sign in Latin-1 ends the call, and the caller lives to report it.
check '\0243' 2 "can't prepare the message: Where at the boundary: the host's value isn't of its type"

# Output that couldn't be written isn't a success.
for argument in --vocabulary dist/clips.txt; do
  status=0
  echo 15 | dist/say "$argument" > /dev/full 2> /dev/null || status=$?
  [ "$status" = 2 ] || { echo "FAILED: say $argument exited with $status on a full disk"; exit 1; }
done
