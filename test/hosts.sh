#!/bin/sh
# Builds the library and its C caller, and checks what the caller prints. It runs in the package's folder.
set -eu

stet build --lib c phone_prompts.stet -o dist/c
cc -O2 -Wall -Wextra -Werror -iquote dist/c hosts/c/say.c dist/c/libphone_prompts.a -pthread -o dist/say

# Usage: check MESSAGE STATUS OUTPUT [OPTION...]. The message may have printf's escapes.
check() {
  message=$1 wanted_status=$2 wanted=$3
  shift 3
  status=0
  output=$(printf '%b' "$message" | dist/say "$@" hosts/c/clips.txt 2>&1) || status=$?
  if [ "$status" != "$wanted_status" ] || [ "$output" != "$wanted" ]; then
    printf 'FAILED: %s\nwanted %s: %s\ngot %s: %s\n' "$message" "$wanted_status" "$wanted" "$status" "$output"
    exit 1
  fi
}

check 'Your hearing aid is ready.' 0 'first: [Your hearing aid] [is ready] 800
repeat: [Your hearing aid] 200 [is ready] 1500'

check '' 0 'first:
repeat:'

check 'Your new earmold is ready.' 1 'no recording: new
no recording: earmold'

check 'The repair costs 1.01' 1 'no recording: one
no recording: pound
no recording: and
no recording: penny' --pounds

check 'It ships on 3/4' 1 'no recording: the
no recording: third
no recording: of
no recording: april' --day-first

# A pound sign in Latin-1 ends the call, and the caller lives to report it.
check '\0243' 2 "can't prepare the message: Where at the boundary: the host's value isn't of its type"
