# For the scripts that use the package as its users do. They start in the package's folder, and this
# leaves them in an empty one.

package=$PWD
work=$(mktemp -d)
trap 'rm -rf "$work"' EXIT

cd "$work"
stet new empty tool empty > /dev/null
(cd empty && stet add "$package" perf/tracelat)

# Prints one of README.md's blocks of code, given its language and its number among those.
readme_block() {
  awk -v opening='```'"$1" -v wanted="$2" '
    $0 == "```" { inside = 0 }
    inside { print }
    $0 == opening { inside = ++seen == wanted }
  ' "$package/README.md"
}

readme_declarations() { readme_block stet 1 | sed '/^fn main/,$d'; }

# Prints all of README.md's example 1 or 2. The second has the first one's declarations.
readme_example() {
  if [ "$1" = 2 ]; then readme_declarations; fi
  readme_block stet "$1"
}

# Makes program/, which has only the package and the source on standard input. It has none of the
# proofs that an earlier one saved.
fresh_program() {
  rm -rf program
  cp -R empty program
  cat > program/src/main.stet
}

# Makes program/ of README.md's example 1 or 2. The second has to be allowed to read its folders.
fresh_example() {
  readme_example "$1" | fresh_program
  if [ "$1" = 2 ]; then (cd program && stet needs src/main.stet --fix); fi
}

# Makes a development build of program/, at this path in the current folder.
build_as() { (cd program && stet build --dev -o "$work/$1"); }

# Releases program/ as program/out/main. Its user mustn't be asked to take anything more on trust.
release() {
  if ! (cd program && stet release) > release.log 2>&1 || grep -q '^Assumed' release.log; then
    cat program/src/main.stet release.log
    exit 1
  fi
}

build_simulator() { (cd "$package" && stet build demo/simulate.stet --dev -o "$work/$1"); }
