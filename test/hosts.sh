#!/bin/sh
# Builds the library and its C caller, and checks what the caller prints. It runs in the package's folder.
set -eu

stet build --lib c phone_prompts.stet -o dist/c
cc -O2 -Wall -Wextra -Werror -iquote dist/c hosts/c/say.c dist/c/libphone_prompts.a -pthread -o dist/say
dist/say --vocabulary | cat - hosts/c/phrases.txt > dist/clips.txt

# Usage: check MESSAGE STATUS OUTPUT [OPTION...]. The message may have printf's escapes.
check() {
  message=$1 wanted_status=$2 wanted=$3
  shift 3
  status=0
  output=$(printf '%b' "$message" | dist/say "$@" dist/clips.txt 2>&1) || status=$?
  if [ "$status" != "$wanted_status" ] || [ "$output" != "$wanted" ]; then
    printf 'FAILED: %s\nwanted %s: %s\ngot %s: %s\n' "$message" "$wanted_status" "$wanted" "$status" "$output"
    exit 1
  fi
}

check 'Your hearing aid is ready.' 0 'first: [Your hearing aid] [is ready] 800
repeat: [Your hearing aid] 200 [is ready] 1500'

check '' 0 'first:
repeat:'

check 'Your new earmold is ready.' 1 'no recording: new
no recording: earmold'

check 'Serial number 05B' 0 'first: [serial number] 350 [zero] 150 [five] 150 [letter_b] 350
repeat: [serial number] 700 [zero] 400 [five] 400 [letter_b] 400 [as] 200 [in] 200 [bravo] 700'

check 'The repair costs 15.01' 0 'first: [the repair costs] [fifteen] [pounds] [and] [one] [penny]
repeat: [the repair costs] 200 [fifteen] 200 [pounds] 400 [that] 200 [is] 200 [one] 200 [five] 700 [and] 200 [one] 200 [penny] 200' --pounds

check 'It ships on 3/4' 0 'first: [it ships on] [the] [third] [of] [april]
repeat: [it ships on] 200 [the] 200 [third] 200 [of] 200 [april] 200' --day-first

check 'Call us on 555-0199' 0 'first: [call us on] 350 [five] [five] [five] 350 [zero] [one] [nine] [nine] 350
repeat: [call us on] 700 [five] 200 [five] 200 [five] 700 [zero] 200 [one] 200 [nine] 200 [nine] 700'

check 'Serial number {s} is ready in {due}.' 0 'first: [serial number] 350 [zero] 150 [letter_b] 350 [is ready] [in] [march] [twenty] [twenty] [eight] 800
repeat: [serial number] 700 [zero] 400 [letter_b] 400 [as] 200 [in] 200 [bravo] 700 [is ready] 200 [in] 200 [march] 200 [twenty] 200 [twenty] 200 [eight] 1500
field due: [march] 200 [twenty] 200 [twenty] 200 [eight] 200
field old:
field s: [zero] 400 [letter_b] 400 [as] 200 [in] 200 [bravo] 700' \
  --template --field due date 2028-03 --field old date soon --field s code 0B

check '{a} {b} {c} {d}' 0 'first: [nine] [one] [one] 350 [two] [minus] [three] [euros] [is ready]
repeat: [nine] 200 [one] 200 [one] 700 [two] 200 [minus] 200 [three] 200 [euros] 200 [is ready] 200
field a: [nine] 200 [one] 200 [one] 700
field b: [two] 200
field c: [minus] 200 [three] 200 [euros] 200
field d: [is ready] 200' \
  --euros --template --field a phone 911 --field b count 2 --field c price -3 --field d text 'is ready'

check '{who} is ready' 0 'first: [letter_n] 150 [letter_g] 350 [letter_w] 150 [letter_u] 350 [is ready]
repeat: [letter_n] 400 [as] 200 [in] 200 [november] 700 [letter_g] 400 [as] 200 [in] 200 [golf] 700 [letter_w] 400 [as] 200 [in] 200 [whiskey] 700 [letter_u] 400 [as] 200 [in] 200 [uniform] 700 [is ready] 200
field who: [letter_n] 400 [as] 200 [in] 200 [november] 700 [letter_g] 400 [as] 200 [in] 200 [golf] 700 [letter_w] 400 [as] 200 [in] 200 [whiskey] 700 [letter_u] 400 [as] 200 [in] 200 [uniform] 700
spelled: ng
spelled: wu' --template --field who name 'Ng Wu'

check '{who}' 1 'no recording: letter_é' --template --field who name José

check '{a} {B} {c} {d}th {e} {c}' 3 "value doesn't fit: a
stray brace at byte: 4
stray brace at byte: 6
no field: c
slot touches its neighbor: d
several fields: e" \
  --template --field a date 2027-02-29 --field d count 4 --field e code 1 --field e code 2

check '{a}' 3 'no field: a' --template
check '{a}' 1 'no recording: earmold' --template --field a text earmold
check '{a}' 1 'no recording: {
no recording: a
no recording: }'

usage=$(dist/say 2>&1 || true)
check '{a}' 2 "$usage" --template --field a time 10:30
check '{a}' 2 "$usage" --template --field a count
check '{a}' 2 "$usage" --field a count 1

# Usage: say_megabyte PART FILE_STEM. It records the words that are reported, and has to succeed then.
say_megabyte() {
  yes "$1" | tr -d '\n' | head -c 1000000 > "$2.txt"
  timeout 60 dist/say dist/clips.txt < "$2.txt" 2>&1 > /dev/null |
    sed 's/^no recording: //' | cat dist/clips.txt - > "$2-clips.txt"
  timeout 60 dist/say "$2-clips.txt" < "$2.txt" > /dev/null
}

running='' count=0
finish_running() {
  for job in $running; do wait "$job"; done
  running='' count=0
}

# A megabyte of a real message, and of some that make a reader look ahead, takes about a second.
# Four are tried at a time, to keep this script under a minute.
for part in 'Serial number 00B15 $115.50, 3/4/2027. Call us on 555-010-0199. ' 'sn:x:' '1 ' '1-' 'fifty ' \
  'serials (left): 1:right,(left (' 'serial x at (1) 2 ' '1--' 'S.N.x*' 'SER NO ' 'a1/SN.' \
  'Ser. Nos. Left: 15. Right: 50. Model/S.N. 15 is £1.50p/mo. ' 'SER.#' '/sn#$5/mo' \
  "sn:$(printf '%070d' 0 | tr 0 a)/SER#" \
  "$(printf "Total (EUR)\t2\t150.00\t'-US\$5', and the serial for Ann B. Lee is 15. ")" 'serial x and B. Lee, '; do
  say_megabyte "$part" "dist/long$count" &
  running="$running $!" count=$((count + 1))
  if [ "$count" = 4 ]; then finish_running; fi
done
finish_running

# Usage: check_long STATUS TEMPLATE_PART [OPTION...]. It repeats the part for about a megabyte.
check_long() {
  wanted_status=$1 part=$2
  shift 2
  status=0
  yes "$part" | head -n $((1000000 / ${#part})) | tr -d '\n' |
    timeout 60 dist/say --template "$@" dist/clips.txt > /dev/null 2>&1 || status=$?
  [ "$status" = "$wanted_status" ] || { printf 'FAILED: %.40s… exited with %s\n' "$part" "$status"; exit 1; }
}

check_long 0 'Serial number {s} is {fee}. ' --field s code 00B15 --field fee price 115.50
check_long 3 '{aaaa'
check_long 0 "{s}$(printf '%100000s' '')" --field s code "$(printf '%0100000d' 0)"
check_long 0 "{s}$(printf '%100000s' '')" --field s name "$(seq 15000 | tr '0-9\n' 'a-j ')"
check_long 3 '{s}' $(yes -- '--field s count 1' | head -n 20000)
check_long 0 "$(seq -f '{%g}' 15000 | tr -d '\n')" $(seq -f '--field %g count 1' 15000)

# A pound sign in Latin-1 ends the call, and the caller lives to report it.
not_utf8="can't prepare the message: Where at the boundary: the host's value isn't of its type"
check '\0243' 2 "$not_utf8"
check '{fee}' 2 "$not_utf8" --template --field fee price "$(printf '\2435')"

# Output that couldn't be written isn't a success.
for argument in --vocabulary dist/clips.txt; do
  status=0
  echo 15 | dist/say "$argument" > /dev/full 2> /dev/null || status=$?
  [ "$status" = 2 ] || { echo "FAILED: say $argument exited with $status on a full disk"; exit 1; }
done
