#!/bin/sh
# Checks that a save keeps every kind of extended attribute, and adds none, on a real disk.
set -e

# Sets the attribute $2 of the file $1 to the bytes that $3 gives in hex.
set_attribute() {
  python3 -c 'import os, sys; os.setxattr(*sys.argv[1:3], bytes.fromhex(sys.argv[3]))' "$@"
}

attributes() {
  python3 -c 'import os, sys
for path in sys.argv[1:]:
    print(path, sorted((name, os.getxattr(path, name)) for name in os.listxattr(path)))' "$@"
  stat -c '%n %a %u %g %y' "$@"
}

# The ACL lets user 1234 read and write. The capability is to bind a low port.
acl='02000000 01000600ffffffff 02000600d2040000 04000400ffffffff 10000600ffffffff 20000000ffffffff'
capability='01000002 00040000 00000000 00000000 00000000'

mark() {
  set_attribute "$1" user.tag 01 &&
    set_attribute "$1" trusted.tag 02 &&
    set_attribute "$1" system.posix_acl_access "$acl" &&
    chgrp 1234 "$1" &&
    set_attribute "$1" security.capability "$capability"
}

touch probe
if ! mark probe; then
  echo 'this needs python3, root, and a disk that has extended attributes' > "$SKIP_FILE"
  exit 0
fi

# Saves a new sample, in which the folder $1 passes on an ACL and a group that no copy may inherit.
try_save() (
  cd "$(mktemp -d -p .)"
  mkdir -p novel/legal/old inbox "$1"
  marked='novel/1.md novel/1.notes novel/legal/contract'
  for file in $marked novel/plain novel/legal/old/plain inbox/1.md; do
    echo 'Rain fell.' > "$file"
  done
  for file in $marked; do mark "$file"; done
  echo 'They met.' > inbox/2.md

  set_attribute "$1" system.posix_acl_default "$acl"
  chgrp 1234 "$1"
  chmod g+s "$1"

  hers=$(find novel)
  attributes $hers > before
  "$PROGRAM" save novel inbox > out
  grep -q '^The previous submission' out
  touch -r novel.versions/1 novel  # The top has a new chapter, so it rightly has a new time.
  attributes $hers | diff before -

  # The summary lets nobody in whom the folder doesn't.
  attributes novel.versions/1-summary.txt | grep -q ' \[\]$'
  [ "$(stat -c %g novel.versions/1-summary.txt)" = "$(stat -c %g novel)" ]
)

for folder in . novel novel/legal novel.versions; do try_save "$folder"; done

# The author's file gets the group of the shelf that it arrives on, so the shelf has to come first.
mkdir -p novel/from-revision inbox
chgrp 1234 novel/from-revision
chmod g+s novel/from-revision
touch inbox/1.md inbox/.envrc
"$PROGRAM" save novel inbox > out
[ "$(stat -c %g novel/from-revision/.envrc)" = 1234 ]
