# What the shell scripts here share. It has no #! line, so it isn't run as a test.

# Makes the solver $1 from a line of bash.
make_solver() {
  printf '#!/usr/bin/env bash\n%s\n' "$2" > "$1"
  chmod +x "$1"
}

# Checks that the file $1 lists the ids of some processes, and that all of those have ended.
expect_stopped() {
  [ -s "$1" ] || { echo "no process is listed in $1"; exit 1; }
  for process in $(cat "$1"); do
    if kill -0 "$process" 2> /dev/null; then
      echo "a process in $1 was left running"
      exit 1
    fi
  done
}
