# What decode_work.sh and monitor_work.sh share. It has no #! line, so it isn't run by itself.
#
# Each of those defines `work`, which prints the work of one trial. A trial is given as NAME=VALUE
# arguments, which `local "$@"` turns into variables. If a name comes twice, the last one counts.
# Work is counted exactly, so it doesn't depend on how busy the machine is.

# Reads Stet code that defines `trial(does_job: Bool) -> Bool`, and runs it in the given module.
# The trial gets ready either way. If `does_job`, it then does the job, and returns whether the
# answer was right. This checks that it was, and prints the work of the job alone.
work_of_job() {
  local module="$1" code report
  code=$(cat)
  report=$(printf '%s\n' "$code" 'trial(false)' 'trial(true)' | stet eval "$module" --cost)

  if ! echo "$report" | grep -qx 'trial(true) => true'; then
    printf '%s\n' "this trial didn't give the right answer:" "$code" "$report" >&2
    exit 1
  fi

  set -- $(echo "$report" | sed -n 's/.*cost: \([0-9]*\) units of work.*/\1/p')
  local without_job="$1" with_job="$2"
  echo $((with_job - without_job))
}

# Checks that the trial after the limit takes no more work than that.
takes_at_most() {
  local limit="$1" actual
  shift
  actual=$(work "$@")
  echo "$*: $actual units of work, of at most $limit"
  [ "$actual" -le "$limit" ]
}

# Runs a trial, and then again with 8 times as much of what `growing` names. The limit of 9 times
# the work leaves a little room. Work that grew with the square of the size would be up to 64 times.
in_proportion() {
  local "$@" small
  small=$(work "$@")
  takes_at_most $((9 * small)) "$@" "$growing=$((8 * $growing))"
}
