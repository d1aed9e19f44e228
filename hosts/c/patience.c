// Checks that every patience is either accepted or refused, and that none ends the caller.

#include <assert.h>
#include <stdio.h>

#include "foretype.h"

static const foretype_Duration longest = INT64_C(1) << 60;

static void expect_refused(foretype_Duration patience) {
  foretype_SessionOrProblem made = foretype_Session_new(80, 24, patience);
  assert(made.kind == foretype_SessionOrProblem_failed);
  assert(made.failed == foretype_Problem_bad_patience);
}

static void expect_accepted(foretype_Duration patience) {
  foretype_SessionOrProblem made = foretype_Session_new(80, 24, patience);
  assert(made.kind == foretype_SessionOrProblem_ok);
  foretype_drop_Session(&made.ok);
}

int main(void) {
  expect_refused(INT64_MAX);
  expect_refused(INT64_MIN);
  expect_refused(longest + 1);
  expect_accepted(longest);
  puts("ok");
}
