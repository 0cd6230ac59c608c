#!/bin/sh
# Tests the output and exit codes of the built program, $PROGRAM. It runs in an empty folder.
set -eu

# Runs a command, saves what it prints in the files out and err, and checks its exit code.
expect_exit() {
  expected_code=$1
  shift
  code=0
  "$@" > out 2> err || code=$?
  if [ "$code" != "$expected_code" ]; then
    echo "$*: expected exit code $expected_code, but got $code: $(cat err)"
    exit 1
  fi
}

expect_text() {
  grep -qF -- "$2" "$1" || { echo "expected '$2' in $1, but got: $(cat "$1")"; exit 1; }
}

printf '%s\n' '-1 10 0' '1 10 0' '1 10 2' '-1 10 2' '0 9.75 1' > face.xyz
expect_exit 0 "$PROGRAM" face.xyz 100
expect_text out '</svg>'
expect_text err '5 points'

expect_exit 2 "$PROGRAM" missing 100
expect_text err 'no such file or folder'

expect_exit 0 "$PROGRAM" --help
expect_text out usage

# The scan is safe under its other names too.
cp face.xyz before.xyz
ln face.xyz hard
ln -s face.xyz soft
for option in --out --mesh; do
  for link in hard soft; do
    expect_exit 2 "$PROGRAM" face.xyz 100 "$option" "$link"
    expect_text err "$option would overwrite the point file"
    cmp "$link" before.xyz
  done
done

# Nor is the map printed into the scan, or into the mesh's file.
expect_exit 2 sh -c '"$PROGRAM" face.xyz 100 >> face.xyz'
expect_text err 'standard output is the point file'
cmp face.xyz before.xyz
expect_exit 2 "$PROGRAM" face.xyz 100 --mesh out
expect_text err 'standard output and --mesh are the same file'

# Pipes still work at both ends.
cat face.xyz | "$PROGRAM" /dev/stdin 100 2> err | cat > out
expect_text out '</svg>'

# So does a pipe that's named by its descriptor, as `<(gunzip < face.xyz.gz)` is.
cat face.xyz | expect_exit 0 "$PROGRAM" /dev/fd/3 100 -o face.svg 3<&0
expect_text face.svg '</svg>'

# The map and the mesh don't go down one pipe.
expect_exit 2 bash -o pipefail -c '"$PROGRAM" face.xyz 100 --mesh /dev/stdout | cat'
expect_text err 'standard output and --mesh are the same file'

# Messages aren't added to the scan, not even the refusal.
expect_exit 2 sh -c '"$PROGRAM" face.xyz 100 >> face.xyz 2>&1'
cmp face.xyz before.xyz

# Nor is the scan lost to a link that's made during the run. The mesh is too large for its pipe, so
# the program waits there until the link is in place.
awk 'BEGIN { for (i = 0; i < 40000; i++) print i % 200, 10, int(i / 200) }' > wall.xyz
cp wall.xyz before.xyz
mkfifo pipe
timeout 60 sh -c '{ ln -s wall.xyz late; cat > /dev/null; } < pipe' &
expect_exit 2 "$PROGRAM" wall.xyz 100 --mesh pipe -o late
wait
expect_text err '--out would overwrite the point file'
cmp wall.xyz before.xyz
