# What the scripts in this folder share. It has no #! line, so it isn't run as a test.

# Runs a command, saves what it prints in the files out and err, and checks its exit code.
expect_exit() {
  expected_code=$1
  shift
  code=0
  "$@" > out 2> err || code=$?
  if [ "$code" != "$expected_code" ]; then
    echo "$*" | cut -c -200
    echo "expected exit code $expected_code, but got $code: $(cat err)"
    exit 1
  fi
}

# Looks in a file for each further argument.
expect_text() {
  file=$1
  shift
  for text in "$@"; do
    if ! grep -qF -- "$text" "$file"; then
      echo "expected '$text' in $file, which begins:"
      head -20 "$file" | cut -c -200
      exit 1
    fi
  done
}
