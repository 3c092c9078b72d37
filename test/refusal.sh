# A helper for the shell scripts in this folder.

# Takes a message and a command. Expects the command to exit with 1, and to report just that message.
expect_refusal() {
  message=$1
  shift
  status=0
  "$@" 2> error.txt || status=$?
  if [ "$status" != 1 ] || [ "$(cat error.txt)" != "charparts: $message" ]; then
    echo "expected \"$message\", but it exited with $status: $(cat error.txt)" >&2
    exit 1
  fi
}
