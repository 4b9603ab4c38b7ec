#!/bin/sh
# Gives the demo's loop each way in which arrive and join can end.
set -eu
copy="$(dirname "$0")/../demo/copy.sh"

# Stands in for the program, and exits with each line of `codes` in turn. Call N hands out round
# 10 * N, from whose state the model makes 72 + 3 * N. `calls` gets each round and result.
cat > meet <<'END'
#!/bin/sh
if [ "$1" = join ]; then echo join; else printf '%s:%.0f\n' "$4" "$(cat "$5")"; fi >> calls
call=$(wc -l < calls)
code=$(sed -n "${call}p" codes)
case $code in 0 | 3) echo $((4 * call)) > run.state1+; echo "next $((10 * call))" ;; esac
exit "${code:-1}"
END
chmod +x meet

# expect_loop CODES ENDING CALLS
expect_loop() {
  printf '%s\n' $1 > codes
  : > calls
  if MEET=./meet sh "$copy" run 1+ 45 > log; then ending=finishes; else ending=fails; fi
  seen="$ending $(paste -sd ' ' calls)"
  [ "$seen" = "$2 $3" ] || { echo "given $1, expected '$2 $3', but got '$seen'"; exit 1; }
}

expect_loop '0 0 3 3 0' finishes 'join 10:75 20:78 30:81 40:84'
expect_loop '0 5 0 3 0' finishes 'join 10:75 join 30:81 40:84'
expect_loop '0 5 0 5 0' finishes 'join 10:75 join 30:81 join'
for code in 1 2 4 6 101 137; do
  expect_loop "$code" fails 'join'
  expect_loop "0 0 $code" fails 'join 10:75 20:78'
  expect_loop "0 5 $code" fails 'join 10:75 join'
done
