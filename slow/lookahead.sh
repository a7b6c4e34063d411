#!/bin/sh
# Looks for a message that makes a reader look ahead to its end again and again. It repeats every
# pattern of three fragments for 100 KB, which takes about 0.1 s, or about 10 s if that happens.
# Run it in the package's folder, after `stet test --scripts` has built dist/say.
# It takes about twenty-five minutes.
set -euf

failed=0
search() {
  for opening in '' 'Serials 1 '; do
    for a in $1; do
      for b in $1; do
        for c in $1; do
          status=0
          { printf '%s' "$opening"; yes -- "$a$b$c" | tr -d '\n' | head -c 100000 | tr '~^' ' \t'; } |
            timeout 3 dist/say /dev/null > /dev/null 2>&1 || status=$?

          # With no clips it exits with 1, unless the message has no words.
          if [ "$status" -gt 1 ]; then
            echo "FAILED with $status: $opening$a$b$c$a$b$c…"
            failed=1
          fi
        done
      done
    done
  done
}

# The ~ stands for a space, and the ^ for a tab.
search "1 abc B - / _ . , : ( \$ ' * ~ sn left"
search "SER ser NO S.N /sn left: B a1 . ~ # \$5/mo"
search "'- US \$ 1 , ^ ~ B. Lee serial~"

exit "$failed"
