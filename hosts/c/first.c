// The smallest caller. It plays a session with no terminal, and checks what the library returns.

#include <assert.h>
#include <stdio.h>
#include <string.h>

#include "foretype.h"

enum { SECOND = 1000000 };

static foretype_Bytes bytes(const char *text) {
  return (foretype_Bytes){(const uint8_t *)text, strlen(text)};
}

// A client would write these bytes to its terminal.
static void expect(foretype_U8List written, const char *text) {
  assert(written.size == strlen(text));
  assert(written.size == 0 || memcmp(written.data, text, written.size) == 0);
  foretype_drop_U8List(&written);
}

int main(void) {
  foretype_SessionOrProblem made = foretype_Session_new(80, 24, 2 * SECOND);
  assert(made.kind == foretype_SessionOrProblem_ok);
  foretype_Session *session = &made.ok;

  // Nothing is guessed before the first echo.
  expect(foretype_Session_receive(session, bytes("$ "), 0), "$ ");
  expect(foretype_Session_press(session, bytes("s"), 0), "");
  expect(foretype_Session_receive(session, bytes("s"), 0), "s");
  assert(foretype_Session_is_guessing(session));

  // The next key is shown at once, underlined. What follows Enter isn't, and no key is changed.
  char keys[] = "u\rsecret";
  expect(foretype_Session_press(session, bytes(keys), SECOND), "\033[0;4mu\033[0m");
  assert(strcmp(keys, "u\rsecret") == 0);

  // The server doesn't answer, so the guess is erased.
  foretype_MomentOrNone deadline = foretype_Session_deadline(session);
  assert(deadline.is_some && deadline.value == 3 * SECOND);
  expect(foretype_Session_tick(session, deadline.value), "\033[1D\033[X\033[1Ds");
  expect(foretype_Session_withdraw(session), "");

  foretype_U8ListOrProblem resized = foretype_Session_resize(session, 0, 24);
  assert(resized.kind == foretype_U8ListOrProblem_failed);
  assert(resized.failed == foretype_Problem_bad_size);

  foretype_drop_Session(session);
  puts("ok");
}
