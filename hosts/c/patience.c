// Checks that every patience is either accepted or refused, and that none ends the caller.

#include <assert.h>
#include <stdio.h>

#include "foretype.h"

static const foretype_Duration longest = INT64_C(1) << 60;

static void expect_refused(foretype_Duration patience) {
  foretype_SessionOrProblem made = foretype_Session_new(80, 24, patience);
  assert(made.kind == foretype_SessionOrProblem_failed);
  assert(made.failed == foretype_Problem_bad_patience);
}

static void discard(foretype_U8List written) { foretype_drop_U8List(&written); }

// The session has to work too, right up to a deadline that's passed back to it.
static void expect_accepted(foretype_Duration patience) {
  foretype_SessionOrProblem made = foretype_Session_new(80, 24, patience);
  assert(made.kind == foretype_SessionOrProblem_ok);
  foretype_Session *session = &made.ok;

  foretype_Bytes letter = {(const uint8_t *)"a", 1};
  discard(foretype_Session_press(session, letter, 0));
  discard(foretype_Session_receive(session, letter, 0));
  discard(foretype_Session_press(session, letter, 0));
  foretype_MomentOrNone deadline = foretype_Session_deadline(session);
  assert(deadline.is_some && 0 < deadline.value && deadline.value <= patience);

  discard(foretype_Session_tick(session, deadline.value - 1));
  assert(foretype_Session_is_guessing(session));
  discard(foretype_Session_tick(session, deadline.value));
  assert(!foretype_Session_is_guessing(session));
  foretype_drop_Session(session);
}

int main(void) {
  expect_refused(INT64_MAX);
  expect_refused(INT64_MIN);
  expect_refused(longest + 1);
  expect_accepted(longest);

  // Every power of two, with its neighbors and their opposites.
  for (int power = 0; power < 63; power++) {
    for (int step = -1; step <= 1; step++) {
      foretype_Duration patience = (INT64_C(1) << power) + step;
      if (0 < patience && patience <= longest) expect_accepted(patience);
      else expect_refused(patience);
      expect_refused(-patience);
    }
  }

  puts("ok");
}
