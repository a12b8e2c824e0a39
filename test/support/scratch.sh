# Helpers for the scripts that try the package in a folder outside the project.

package=$PWD
scratch=$(mktemp -d)
trap 'rm -rf "$scratch"' EXIT

fail() {
  echo "$1" >&2
  exit 1
}

# call_names <SOURCE
# Lists the names of the public functions and methods.
call_names() { sed -nE 's/^pub (inline )?fn ([A-Za-z]+\.)?([a-z_0-9]+).*/\3/p'; }

# release NAME <PROGRAM
# Makes a new tool that adds the package, and both builds and releases it.
release() (
  stet new "$scratch/$1" tool empty
  cd "$scratch/$1"
  cat > src/main.stet
  stet add "$package" local/sheet
  stet build
  stet release
)

# prints NAME <ANSWERS
# Checks what a tool prints, in its release and in its ordinary build.
prints() (
  cd "$scratch/$1"
  cat > answers.txt
  for program in out/main tmp/main; do
    $program > printed.txt
    diff answers.txt printed.txt
  done
)
