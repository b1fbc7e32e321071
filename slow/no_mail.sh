#!/bin/sh
# Checks that the built server lets nobody join until its mail is set up. The gate's scripts get a
# test build, which prints its mail instead, so this makes a real build.
set -eu
cd "$(dirname "$0")/.."
stet build

port=${PORT:-18080}
folder=$(mktemp -d)
env -i PORT="$port" DATA="$folder/data" timeout 60 tmp/main 2>"$folder/log" &
trap 'kill $!; wait; rm -r "$folder"' EXIT

curl --silent --retry 10 --retry-connrefused "http://127.0.0.1:$port/_calls/account/join" \
  --header "content-type: application/json" --header "origin: http://127.0.0.1:$port" \
  --data '{"name":"eve","email":"eve@example.com","password":"a-long-password"}' |
  grep "This site can't send email yet."
