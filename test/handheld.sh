#!/usr/bin/env bash
set -e
# Runs the built server and the built handheld together, as the README's example does.
trap 'kill $(jobs -p); wait' EXIT

# Waits up to 30 seconds for the text to be in the file.
await() {
  for _ in $(seq 300); do
    if grep -qs "$1" "$2"; then return; fi
    sleep 0.1
  done
  echo "$2 never had $1" >&2
  return 1
}

ask() {
  echo "$1" >&3
  read -r answer value <&3
  [ "$answer" = OK ]
}

token=0123456789abcdef0123456789abcdef
OFFICE_TOKENS=office:$token "$PROGRAM" --listen "127.0.0.1:$PORT" > server.out &
await listening server.out

exec 3<> "/dev/tcp/127.0.0.1/$PORT"
ask "auth $token"
ask 'trip {"name":"T1","stops":[{"station":"ASH","km":0,"arrives":"2027-03-01T09:00:00Z"},{"station":"BIRCH","km":42.5,"arrives":"2027-03-01T09:40:00Z"}],"conductors":[{"name":"ann","coaches":["A"]}]}'
ask 'key T1 ann'
key=$value
HANDHELD_KEY=$key "$BIN/handheld" --server "127.0.0.1:$PORT" --charts charts <<< 1.25 &

ask 'chart {"trip":"T1","station":"BIRCH","edition":1,"status":"provisional","final_due":"2027-03-01T09:30:00Z","seats":[{"coach":"A","seat":7,"name":"Asha Rao","to":"ELM"}]}'
await '^PROVISIONAL' charts/T1.BIRCH.txt
ask 'chart {"trip":"T1","station":"BIRCH","edition":2,"status":"final","seats":[{"coach":"A","seat":8,"name":"Asha Rao","to":"ELM"}]}'
await '^FINAL' charts/T1.BIRCH.txt
printf 'FINAL chart for BIRCH, trip T1, edition 2\nA 8\tAsha Rao\tto ELM\n' | cmp - charts/T1.BIRCH.txt

# Killed and started with the same key, it reports the chart and doesn't fetch it again.
kill -9 $!
wait $! || true
HANDHELD_KEY=$key "$BIN/handheld" --server "127.0.0.1:$PORT" --charts charts <<< 2.5 > again.out &
for _ in $(seq 300); do
  ask 'status T1'
  if [[ $value = *'"km":2.500'* ]]; then break; fi
  sleep 0.1
done
[[ $value = *'"km":2.500'*'"state":"ready","has":{"final":2}'* ]]
[ ! -s again.out ]

# A mistyped key puts the chart away, and the right one brings it back with no server to ask.
kill $!
wait $! || true
cp charts/T1.BIRCH.txt page
wrong=${key%?}$(tr 0-9a-f 1-9a-f0 <<< "${key: -1}")
for start in "$wrong charts/earlier" "$key charts"; do
  HANDHELD_KEY=${start% *} "$BIN/handheld" --server "127.0.0.1:$((PORT + 1))" --charts charts <<< 3 &
  await '^FINAL' "${start#* }/T1.BIRCH.txt"
  kill $!
  wait $! || true
done
cmp page charts/T1.BIRCH.txt
[ ! -e charts/earlier/T1.BIRCH.txt ]
rm -r charts/earlier

# A new key clears the folder, with a full chart for each stop of the longest trip in it.
seats=$(printf "A %d\t$(printf 'x%.0s' $(seq 100))\tto ELM\n" $(seq 2000))
for stop in $(seq 200); do
  printf 'FINAL chart for S%d, trip T0, edition 1\n%s\n' "$stop" "$seats" > "charts/T0.S$stop.txt"
done
cp -r charts before
ask 'key T1 ann'
HANDHELD_KEY=$value "$BIN/handheld" --server "127.0.0.1:$PORT" --charts charts <<< 1.25 > second.out &
await '^FINAL' second.out
[ "$(echo charts/*)" = 'charts/T1.BIRCH.txt charts/earlier' ]
diff -r --exclude '.*' before charts/earlier

ask 'end T1'
