#!/bin/sh
# Releases programs that import the package, each from a new project, as a user would.
#
# Such a release proves some of the package's claims again, without proofs/found/ and with only the
# code that the program reaches. So a proof that only just passes here can fail there.
# It takes minutes, so the gate doesn't run it. Run it after any change to the code or the proofs.
set -eu

package=$(cd "$(dirname "$0")/.." && pwd)
projects=$(mktemp -d)
trap 'rm -rf "$projects"' EXIT

# Takes a name, and what the program should print. It reads the program from its input.
release() (
  echo "Releasing $1"
  mkdir -p "$projects/$1/src"
  cd "$projects/$1"
  cat > src/main.stet
  head -n 1 "$package/package.stet" > package.stet
  stet add "$package" local/layercast
  stet release --fresh  # A user's machine has none of this one's proofs.
  printed=$(out/main)
  if [ "$printed" != "$2" ]; then
    printf '%s printed:\n%s\nIt should print:\n%s\n' "$1" "$printed" "$2" >&2
    exit 1
  fi
)

# Takes a language, and which of README.md's blocks in that language to print, from 1.
readme_block() {
  awk -v fence="\`\`\`$1" -v wanted="$2" '
    /^```/ { inside = $0 == fence && ++seen == wanted; next }
    inside
  ' "$package/README.md"
}

for number in $(seq "$(grep -c '^```stet$' "$package/README.md")"); do
  readme_block stet "$number" | release "example_$number" "$(readme_block text "$number")"
done

release sender "8 packets" <<'END'
import local/layercast { Layer }

fn main() {
  layers = [Layer { bytes: "Storm on Friday.", worth: 1.0 }]
  plan = layercast.plan(layers, 8, 48, layercast.independent_loss(8, 0.5))
  Console.print("{plan.encode(layers).size} packets")
}
END

release receiver "refused" <<'END'
import local/layercast { Receiver }

fn main() {
  var receiver = Receiver()
  receiver.add("not a packet") catch _ { Console.print("refused") }
  for layer in receiver.layers { Console.print(layer.utf8_lossy()) }
}
END

release every_call "[1] 0 0.75 [0.75] true 1 1 true true true" <<'END'
import local/layercast { Layer, Receiver }

fn main() {
  layers = [Layer { bytes: "Storm on Friday.", worth: 1.0, limit: 1 }]
  chances = layercast.independent_loss(2, 0.5)
  plan = layercast.plan_leading(layers, 2, 48, chances, 0)
  first = plan.encode(layers)[0]
  second = layercast.plan(layers, 2, 48, chances).encode(layers)[1]

  var receiver = Receiver()
  receiver.add(second)
  facts = [
    "{plan.thresholds()} {plan.layers_left_out()} {plan.expected_worth} {plan.layer_chances}",
    "{layercast.message_id(first) == layercast.message_id(second)}",
    "{receiver.layers.size} {receiver.packets_received()} {receiver.progress() is :complete}",
    "{receiver.layers_sent() == 1} {receiver.layers_left_out() == 0}",
  ]

  Console.print(facts.join(" "))
}
END

echo "Every program was released, and printed what it should."
