#!/bin/sh
# The package's proofs mustn't become a user's job. A program with a wide record of its own has to
# be released without proving any of them.
set -e
package=$PWD
folder=$(mktemp -d)
trap 'rm -r "$folder"' EXIT
cd "$folder"

stet new . tool empty > /dev/null
stet add "$package" dns/delegation > /dev/null
rm -f src/main.tests test/*

cat > src/main.stet <<END
import dns/delegation { Checked, Name, Rule }

data Wide {
  names: List<Name> = [],
$(for n in $(seq 30); do echo "  number$n: Int = 0,"; done)
}

Wide is Checked { number30 as [Rule.number(min: 1)] }

fn main() {
  for problem in delegation.check_fields(Wide {}, "it") { Console.print("{problem}") }
}
END

stet release
test "$(out/main)" = "it.number30: is 0, but must be at least 1"
