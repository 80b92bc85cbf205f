# Finds README.md's code blocks for the scripts beside this file, which read it in with `.`.

# Prints one block, as in `block stet 1`.
block() {
  awk -v fence="\`\`\`$1" -v wanted="$2" '
    $0 == "```" { is_inside = 0 }
    is_inside { print }
    $0 == fence && ++seen == wanted { is_inside = 1 }
  ' README.md
}

# The numbers of the blocks that are examples.
example_count=$(grep -c '^```stet$' README.md)
examples=$(seq "$example_count")
