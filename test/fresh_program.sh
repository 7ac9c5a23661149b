# For the scripts that release a user's programs. They start in the package's folder, and this
# leaves them in an empty one.

package=$PWD
work=$(mktemp -d)
trap 'rm -rf "$work"' EXIT

. test/readme_block.sh

cd "$work"
stet new empty tool empty > /dev/null
(cd empty && stet add "$package" perf/tracelat)

readme_declarations() { readme_block stet 1 | sed '/^fn main/,$d'; }

# Makes program/, which has only the package and the source on standard input. It has none of the
# proofs that an earlier one saved.
fresh_program() {
  rm -rf program
  cp -R empty program
  cat > program/src/main.stet
}

# Releases it as program/out/main. Its user mustn't be asked to take anything more on trust.
release() {
  if ! (cd program && stet release) > release.log 2>&1 || grep -q '^Assumed' release.log; then
    cat program/src/main.stet release.log
    exit 1
  fi
}
