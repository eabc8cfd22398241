#!/bin/sh
# Adds the package to a new project, as README.md says to, and uses it from there. Code in this
# project can't stand in for that, since it may compare types that another package may not.
set -eu

roam=$PWD
project=$(mktemp -d)
trap 'rm -rf "$project"' EXIT
cd "$project"
cp "$roam/package.stet" .
stet add "$roam" you/roam

# An app can compare every value that the package gives it. A Server and a Client aren't values.
types=$(sed -n 's/^pub type \([A-Za-z0-9]*\).*/\1/p' "$roam/roam.stet" | grep -vx 'Server\|Client')
echo 'import you/roam' > values.stet
for type in $types; do
  echo "pub fn same_$(echo "$type" | tr A-Z a-z)(a: roam.$type, b: roam.$type) -> Bool { a == b }"
done >> values.stet
stet check values.stet

for file in "$roam"/test/app/*; do
  sed 's,^import roam,import you/roam,' "$file" > "${file##*/}"
done

stet test --thorough

# README.md's example prints just what README.md says that it does.
sed -n '/^```stet$/,/^```$/{/^```/!p;}' "$roam/README.md" > example.stet
stet run example.stet > printed.txt
sed -n '/^```text$/,/^```$/{/^```/!p;}' "$roam/README.md" | diff - printed.txt

# Its exchange carries whatever either end has to send.
cat > example.tests <<'END'
test "an order reaches a phone that has nothing to send" {
  var server = Server(1, [7; 16]), message = [u8(0); max_message_size]
  ticket = server.open(Clock.monotonic())
  couriers: Map<SessionId, Text> = Map.of_pairs([(ticket.session, "Asha")])
  var phone = Client(ticket.key, [1; 8], Endpoint { address: :v4(1), port: 4000 })
  exchange(edit server, edit phone, couriers)

  server.send(ticket.session, "order 7")
  exchange(edit server, edit phone, couriers)
  expect phone.read(edit message) == 7
}

type Action = order | report | move(port: u16) | phone_reads | exchange

test "nothing is left to send after an exchange" (actions: List<Action>) {
  var server = Server(1, [7; 16]), message = [u8(0); max_message_size]
  var out = [u8(0); max_datagram_size]
  ticket = server.open(Clock.monotonic())
  couriers: Map<SessionId, Text> = Map.of_pairs([(ticket.session, "Asha")])
  var phone = Client(ticket.key, [1; 8], Endpoint { address: :v4(1), port: 4000 })
  for action in actions {
    match action {
      :order => server.send(ticket.session, "order") catch _ {}
      :report => phone.send("fix") catch _ {}
      :move(port) => phone.move_to(Endpoint { address: :v4(1), port })
      :phone_reads => _ = phone.read(edit message)
      :exchange => {
        exchange(edit server, edit phone, couriers)
        now = Clock.monotonic()
        expect server.poll(now, edit out) is none and phone.poll(now, edit out) is none
      }
    }
  }
}
END
stet test example.tests

# An app can't make up an id or alter one. Each attempt has to be refused with the given error.
expect_refused() {
  printf '%s\n' 'import json' 'import you/roam { SessionId }' "pub fn forge$2" > misuse.stet
  if stet check misuse.stet > report.txt 2>&1 || ! grep -q "error: $1:" report.txt; then
    echo "This wasn't refused with $1: forge$2"
    cat report.txt
    exit 1
  fi
}

expect_refused private-field '() -> SessionId { SessionId { server: 0, slot: 0, serial: 0 } }'
expect_refused private-field '(id: SessionId) -> SessionId { SessionId { ..id, serial: 0 } }'
expect_refused private-field '(edit id: SessionId) { id.serial += 1 }'
expect_refused private-field '(edit id: SessionId) { id.slot = 0 }'
expect_refused private-field '(edit id: SessionId) { id.server = 0 }'
expect_refused unmet-trait '(text: Str) -> SessionId { json.decode<SessionId>(text) }'
expect_refused unmet-trait '(text: Str) -> SessionId { json.decode<roam.Ticket>(text).session }'
