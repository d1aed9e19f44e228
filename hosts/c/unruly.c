// Plays a random session with an unruly server. It writes what the server sent to one file, and what
// the library returned to another, and prints how many keys were guessed.
//
//     unruly SEED ROUNDS COLUMNS ROWS SERVER_FILE LIBRARY_FILE

#include <assert.h>
#include <stdio.h>
#include <stdlib.h>
#include <string.h>

#include "foretype.h"

#define ONE_OF(choices) (choices)[rand() % (sizeof(choices) / sizeof *(choices))]

static const char *keys[] = {
    "a", "b", "é", " ", "\177", "\033[D", "\033[C", "\033[3~", "a whole row of pasted text", "\u2028",
};

static const char *noise[] = {
    // Text.
    "$ ", "> ", "some words ", "日本", "e\xcc\x81", "\xcc\x81", "\xff", "\033[2b",
    "tail\033[4D", "日\033[2D", "\033[7mx \033[m\b\b",
    "👩\u200d💻", "❤\ufe0f", "👍🏽", "🇫🇷", "\u00ad", "\u200b", "\u2029", "\u0378", "का",
    "itâ\xc2\x80\xc2\x99s", "â\xc2\x80\xc2\x9d",
    // Moves.
    "\r", "\n", "\r\n$ ", "\r\n$ ", "\b", "\t", "\033[A", "\033[2B", "\033[3C", "\033[2D",
    "\033[5G", "\033[H", "\033[3;4H", "\033[2d", "\033M", "\0337", "\0338", "\033[s", "\033[u",
    // Erasures and scrolling.
    "\033[K", "\033[1K", "\033[2K", "\033[J", "\033[1J", "\033[2J", "\033[2X", "\033[@", "\033[2P",
    "\033[L", "\033[M", "\033[S", "\033[T", "\033[2;4r", "\033[r", "\r\033[20@", "\033[20P",
    // Styles.
    "\033[m", "\033[1;31m", "\033[4m", "\033[44m", "\033[49m", "\033[38;5;99m", "\033[4:3m",
    "\033[2;3;38;2;1;2;3m", "\033[53m", "\033[38;5;m", "\033[38;2;;9;m", "\033[;1m",
    "\033[1;4:3mx\033[4:0m", "\033[38:5:1mx\033[39m", "\033[48:2::1:2:3m", "\033[24;55m",
    // Modes and strings.
    "\033[4h", "\033(0", "\033)0\016", "\033[?7l", "\033[?7h", "\033[?6h", "\033[?6l\r",
    "\033[?1049hfull\033[?1049l", "\033[?1049l", "\033]0;title\007", "\033[!p", "\033c",
    "\033[?1049h\033[?47l\rmain text\033[?1049l", "\033[?1047hfull\033[?1049l",
    "\016", "\033)B",
    // The full screen, with borders and a status line.
    "\033[?1049h\033[H", "\033[?1049h\033[r\033[2J\033[3H", "\033[?1049h\033[r\033[2J\033[6H",
    "\0337\033[12G│\0338", "│", "\0337\033[6Hstatus\0338", "\033D", "\033Pzz\033\\\033[0%m",
};

// Without these, the noise would soon stop the guessing for good.
static const char *recoveries[] = {
    "\033(B\017\033[4l\033[m", "\033[m", "\033[?6l", "\r\033[K$ ", "\r\n\033[J$ ",
};

static foretype_Session *session;
static FILE *server_file, *library_file;

static bool record(foretype_U8List written) {
  bool is_any = written.size > 0;
  if (is_any) fwrite(written.data, written.size, 1, library_file);
  foretype_drop_U8List(&written);
  return is_any;
}

static bool press(const char *key) {
  foretype_Bytes bytes = {(const uint8_t *)key, strlen(key)};
  return record(foretype_Session_press(session, bytes, 0));
}

static void receive(const char *text) {
  fputs(text, server_file);
  for (size_t size; *text; text += size) {
    size = 1 + rand() % strlen(text);
    record(foretype_Session_receive(session, (foretype_Bytes){(const uint8_t *)text, size}, 0));
  }
}

int main(int argc, char **argv) {
  assert(argc == 7);
  srand(atoi(argv[1]));
  foretype_SessionOrProblem made = foretype_Session_new(atoi(argv[3]), atoi(argv[4]), 1);
  session = &made.ok;
  server_file = fopen(argv[5], "w");
  library_file = fopen(argv[6], "w");
  assert(made.kind == foretype_SessionOrProblem_ok && server_file && library_file);

  int guessed = 0;
  for (int round = 0; round < atoi(argv[2]); round++) {
    for (int count = rand() % 9; count > 0; count--) {
      receive(rand() % 2 ? ONE_OF(noise) : ONE_OF(recoveries));
    }

    // This letter is never typed twice in a session, so its echo is never in doubt.
    int code = 0x100 + round;
    char letter[] = {0xC0 | code >> 6, 0x80 | (code & 0x3F), 0};
    press(letter);
    receive(letter);
    for (int count = rand() % 6; count > 0; count--) guessed += press(ONE_OF(keys));
  }

  record(foretype_Session_withdraw(session));
  foretype_drop_Session(session);
  printf("%d\n", guessed);
  return fclose(server_file) != 0 || fclose(library_file) != 0;
}
