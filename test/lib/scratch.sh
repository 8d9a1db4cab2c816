# The set-up that the scripts in test/ share. They start in the package's folder, and source this
# file. It makes an empty Stet project in $project, which is removed when the script ends.

package=$PWD
project=$(mktemp -d)
trap 'rm -rf "$project"' EXIT
head -n 1 package.stet > "$project/package.stet"

fail() {
  echo "$1" >&2
  exit 1
}

skip() {
  echo "$1" > "$SKIP_FILE"
  exit 0
}

# Installs this release as a user would, for the project to import as local/vcpusnap.
add_package() {
  (cd "$project" && stet add "$package" local/vcpusnap > add.log 2>&1) ||
    fail "$(cat "$project/add.log")"
}

# Makes a private folder, vcpusnap/, for a copy of the package that's imported as vcpusnap.
make_package_folder() {
  mkdir "$project/vcpusnap"
  echo 'folder vcpusnap restricted' >> "$project/package.stet"
}

# Fills that folder with the previous release, or skips the script if git doesn't have it.
copy_previous_release() {
  previous_release=af0066b919e3a4ed5679ced87aa057f6eb705191
  previous_files='vcpusnap.stet envelope.stet host_secret.stet sections'

  git -C "$package" cat-file -e "$previous_release" 2> /dev/null ||
    skip "It needs the project's git history."
  make_package_folder
  git -C "$package" archive "$previous_release" $previous_files | tar -x -C "$project/vcpusnap"
}
