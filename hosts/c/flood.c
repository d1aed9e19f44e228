// Floods a session with output and keys. It prints how long each flood takes, and checks that memory
// doesn't grow with it.

#include <assert.h>
#include <stdio.h>
#include <stdlib.h>
#include <string.h>
#include <sys/resource.h>
#include <time.h>

#include "foretype.h"

enum { CHUNK = 1 << 16, MEGABYTE = 1 << 20 };
typedef enum { OUTPUT, KEYS } Direction;

static void discard(foretype_U8List written) { foretype_drop_U8List(&written); }

static long peak_kilobytes(void) {
  struct rusage usage;
  getrusage(RUSAGE_SELF, &usage);
  return usage.ru_maxrss;
}

// Repeats the pattern, or sends random bytes if it's NULL, to a session that's guessing. It's on the
// full screen, unless it has too many rows for that.
static void flood(const char *name, Direction direction, const char *pattern, int columns, int rows,
                  size_t size) {
  static uint8_t chunk[CHUNK];
  for (size_t at = 0; at < CHUNK; at++) chunk[at] = pattern ? pattern[at % strlen(pattern)] : rand();
  foretype_Bytes bytes = {chunk, CHUNK}, letter = {(const uint8_t *)"a", 1};

  foretype_SessionOrProblem made = foretype_Session_new(columns, rows, 1);
  assert(made.kind == foretype_SessionOrProblem_ok);
  foretype_Session *session = &made.ok;
  if (rows <= 1000) {
    static const uint8_t entry[] = "\033[?1049h\033[?69h\033[H";
    discard(foretype_Session_receive(session, (foretype_Bytes){entry, sizeof entry - 1}, 0));
  }

  discard(foretype_Session_press(session, letter, 0));
  discard(foretype_Session_receive(session, letter, 0));
  assert(foretype_Session_is_guessing(session));

  clock_t start = clock();
  for (size_t sent = 0; sent < size; sent += CHUNK) {
    discard(direction == KEYS ? foretype_Session_press(session, bytes, 0)
                              : foretype_Session_receive(session, bytes, 0));
  }

  double seconds = (double)(clock() - start) / CLOCKS_PER_SEC;
  printf("%-15s %5d columns %5d rows %8.2f MB/s\n", name, columns, rows, size / seconds / MEGABYTE);
  foretype_drop_Session(session);
}

// Doubles a line's text with Ctrl-U and Ctrl-Y until it's half the widest row, and then has the most
// keys that can be unanswered take it back and bring it back.
static void take_back_the_longest_text(void) {
  static uint8_t text[1 << 15];
  memset(text, 'a', sizeof text);
  foretype_Bytes keys = {(const uint8_t *)"\025\031\031", 3}, erasure = {(const uint8_t *)"\r\033[K", 4};
  foretype_SessionOrProblem made = foretype_Session_new(65535, 65535, 1);
  assert(made.kind == foretype_SessionOrProblem_ok);
  foretype_Session *session = &made.ok;
  discard(foretype_Session_press(session, (foretype_Bytes){text, 1}, 0));
  discard(foretype_Session_receive(session, (foretype_Bytes){text, 1}, 0));

  clock_t start = clock();
  for (size_t size = 2; size <= sizeof text; size *= 2) {
    discard(foretype_Session_press(session, keys, 0));
    discard(foretype_Session_receive(session, erasure, 0));
    discard(foretype_Session_receive(session, (foretype_Bytes){text, size}, 0));
  }

  keys.size = 2;
  for (int count = 0; count < 128; count++) discard(foretype_Session_press(session, keys, 0));
  discard(foretype_Session_receive(session, erasure, 0));
  discard(foretype_Session_receive(session, (foretype_Bytes){text, sizeof text / 2}, 0));
  assert(foretype_Session_is_guessing(session));
  discard(foretype_Session_withdraw(session));
  printf("the longest Ctrl-Y %.2f s\n", (double)(clock() - start) / CLOCKS_PER_SEC);
  foretype_drop_Session(session);
}

static void flood_every_way(int columns, int rows, size_t size) {
  flood("text", OUTPUT, "-rw-r--r-- 1 ann staff 4096 Jan  7 20:34 notes.txt\r\n", columns, rows, size);
  flood("colors", OUTPUT, "\033[1;34msrc\033[0m  \033[38;5;99m日本語\033[0m\r\n", columns, rows, size);
  flood("random output", OUTPUT, NULL, columns, rows, size);
  flood("a paste", KEYS, "all on one line ", columns, rows, size);
  flood("random keys", KEYS, NULL, columns, rows, size);
}

int main(void) {
  long before = peak_kilobytes();
  flood_every_way(200, 65535, 32 * MEGABYTE);
  flood_every_way(200, 50, 8 * MEGABYTE);
  flood("a pane", OUTPUT, "\033[1;99s\033[50Ha line of a log, in the left pane\n", 200, 50, MEGABYTE);
  flood("taking back", KEYS, "ls\025\031\031", 200, 50, 8 * MEGABYTE);
  assert(peak_kilobytes() - before < 8 * 1024);
  flood_every_way(65535, 65535, CHUNK);
  flood_every_way(1000, 1000, CHUNK);
  take_back_the_longest_text();
}
