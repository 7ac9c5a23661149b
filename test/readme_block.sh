# For the scripts that run README.md's examples. They set $package to the package's folder.

# Prints one of README.md's blocks of code, given its language and its number among those.
readme_block() {
  awk -v opening='```'"$1" -v wanted="$2" '
    $0 == "```" { inside = 0 }
    inside { print }
    $0 == opening { inside = ++seen == wanted }
  ' "$package/README.md"
}
