#!/bin/sh
# Checks that a save keeps every kind of extended attribute, on a real disk.
set -e

# Sets the attribute $2 of the file $1 to the bytes that $3 gives in hex.
set_attribute() {
  python3 -c 'import os, sys; os.setxattr(*sys.argv[1:3], bytes.fromhex(sys.argv[3]))' "$@"
}

attributes() {
  python3 -c 'import os, sys
for path in sys.argv[1:]:
    print(path, sorted((name, os.getxattr(path, name)) for name in os.listxattr(path)))' "$@"
  stat -c '%n %a %u %g %y' "$@"
}

# The ACL lets user 1234 read and write. The capability is to bind a low port.
acl='02000000 01000600ffffffff 02000600d2040000 04000400ffffffff 10000600ffffffff 20000000ffffffff'
capability='01000002 00040000 00000000 00000000 00000000'

mark() {
  set_attribute "$1" user.tag 01 &&
    set_attribute "$1" trusted.tag 02 &&
    set_attribute "$1" system.posix_acl_access "$acl" &&
    chgrp 1234 "$1" &&
    set_attribute "$1" security.capability "$capability"
}

touch probe
if ! mark probe; then
  echo 'this needs python3, root, and a disk that has extended attributes' > "$SKIP_FILE"
  exit 0
fi

mkdir -p novel/legal inbox
marked='novel/1.md novel/1.notes novel/legal/contract'
for file in $marked novel/plain inbox/1.md; do echo 'Rain fell.' > "$file"; done
for file in $marked; do mark "$file"; done
echo 'They met.' > inbox/2.md

# The copies of novel/plain and novel/legal mustn't inherit this.
set_attribute novel system.posix_acl_default "$acl"

attributes $marked novel/plain novel/legal > before
"$PROGRAM" save novel inbox > out
grep -q '^The previous submission' out
attributes $marked novel/plain novel/legal | diff before -
