#!/bin/sh
# Releases programs that import the package, each from a new project, as a user would.
#
# Such a release proves some of the package's claims again, without proofs/found/ and with only the
# code that the program reaches. So a proof that only just passes here can fail there.
# It takes minutes, so the gate doesn't run it. Run it after any change to the code or the proofs.
set -eu

package=$(cd "$(dirname "$0")/.." && pwd)
projects=$(mktemp -d)
trap 'rm -rf "$projects"' EXIT

# Takes a name, and what the program should print. It reads the program from its input.
release() (
  echo "Releasing $1"
  mkdir -p "$projects/$1/src"
  cd "$projects/$1"
  cat > src/main.stet
  head -n 1 "$package/package.stet" > package.stet
  stet add "$package" local/layercast
  stet release
  printed=$(out/main)
  if [ "$printed" != "$2" ]; then
    printf '%s printed:\n%s\nIt should print:\n%s\n' "$1" "$printed" "$2" >&2
    exit 1
  fi
)

# Takes a language, and which of README.md's blocks in that language to print, from 1.
readme_block() {
  awk -v fence="\`\`\`$1" -v wanted="$2" '
    /^```/ { inside = $0 == fence && ++seen == wanted; next }
    inside
  ' "$package/README.md"
}

readme_block stet 1 | release example_1 "$(readme_block text 1)"

echo "Every program was released, and printed what it should."
