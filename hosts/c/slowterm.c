// A small terminal client. Its server is a local command, behind a link that's slow on purpose.
//
//     slowterm ROUND_TRIP_MS COMMAND [ARGUMENT...]

#define _GNU_SOURCE
#include <errno.h>
#include <fcntl.h>
#include <poll.h>
#include <pty.h>
#include <signal.h>
#include <stdio.h>
#include <stdlib.h>
#include <sys/ioctl.h>
#include <sys/wait.h>
#include <time.h>
#include <unistd.h>

#include "foretype.h"

enum { SECOND = 1000000, MAX_PACKETS = 1024 };

// ---- The terminal ----

static struct termios original_mode;
static volatile sig_atomic_t was_resized;

static void restore_mode(void) { tcsetattr(STDIN_FILENO, TCSADRAIN, &original_mode); }
static void note_resize(int signal) { was_resized = signal; }

static _Noreturn void die(const char *what) {
  perror(what);
  exit(1);
}

static struct winsize terminal_size(void) {
  struct winsize size;
  if (ioctl(STDIN_FILENO, TIOCGWINSZ, &size) < 0) die("slowterm needs a terminal");
  return size;
}

static void enter_raw_mode(void) {
  if (tcgetattr(STDIN_FILENO, &original_mode) < 0) die("tcgetattr");
  struct termios raw = original_mode;
  cfmakeraw(&raw);
  if (tcsetattr(STDIN_FILENO, TCSADRAIN, &raw) < 0) die("tcsetattr");
  atexit(restore_mode);
}

// Writes what the library returned, and frees it.
static void show(foretype_U8List bytes) {
  if (bytes.size > 0 && (fwrite(bytes.data, bytes.size, 1, stdout) != 1 || fflush(stdout) != 0)) {
    die("write");
  }
  foretype_drop_U8List(&bytes);
}

// ---- One direction of the slow link ----

typedef struct {
  int64_t due;
  size_t size, sent;
  uint8_t data[4096];
} Packet;

typedef struct {
  Packet packets[MAX_PACKETS];
  size_t taken, delivered;
  bool is_closed;
} Link;

static int64_t now(void) {
  struct timespec time;
  clock_gettime(CLOCK_MONOTONIC, &time);
  return (int64_t)time.tv_sec * SECOND + time.tv_nsec / 1000;
}

static bool has_room(const Link *link) {
  return !link->is_closed && link->taken - link->delivered < MAX_PACKETS;
}

static Packet *oldest(Link *link) {
  return link->delivered < link->taken ? &link->packets[link->delivered % MAX_PACKETS] : NULL;
}

static Packet *arrived(Link *link) {
  Packet *packet = oldest(link);
  return packet && packet->due <= now() ? packet : NULL;
}

static Packet *take_from(int file, Link *link, int64_t delay) {
  Packet *packet = &link->packets[link->taken % MAX_PACKETS];
  ssize_t size = read(file, packet->data, sizeof packet->data);
  if (size < 0 && errno == EAGAIN) return NULL;
  if (size < 0 && errno != EIO) die("read");  // A closed pseudoterminal gives EIO.
  if (size <= 0) {
    link->is_closed = true;
    return NULL;
  }

  packet->due = now() + delay;
  packet->size = (size_t)size;
  packet->sent = 0;
  link->taken++;
  return packet;
}

static void send_to(int file, Link *link) {
  Packet *packet = oldest(link);
  ssize_t size = write(file, packet->data + packet->sent, packet->size - packet->sent);
  if (size < 0 && errno != EAGAIN && errno != EIO) die("write");
  if (size > 0) packet->sent += (size_t)size;
  if (packet->sent == packet->size) link->delivered++;
}

// ---- The client ----

static int64_t earlier(int64_t a, int64_t b) { return a < b ? a : b; }

static void relay(foretype_Session *session, int server, int64_t delay) {
  static Link up, down;

  // The signal is let in only during the wait, so that it can't be missed just before one.
  sigset_t resize, while_waiting;
  sigemptyset(&resize);
  sigaddset(&resize, SIGWINCH);
  sigprocmask(SIG_BLOCK, &resize, &while_waiting);
  signal(SIGWINCH, note_resize);

  while (!up.is_closed && (!down.is_closed || oldest(&down))) {
    bool can_send = arrived(&up);
    int64_t wake = now() + 60 * SECOND;
    foretype_MomentOrNone deadline = foretype_Session_deadline(session);
    if (deadline.is_some) wake = earlier(wake, deadline.value);
    if (oldest(&up) && !can_send) wake = earlier(wake, oldest(&up)->due);
    if (oldest(&down)) wake = earlier(wake, oldest(&down)->due);

    struct pollfd files[] = {
        {.fd = has_room(&up) ? STDIN_FILENO : -1, .events = POLLIN},
        {.fd = has_room(&down) ? server : -1, .events = POLLIN},
        {.fd = can_send && !down.is_closed ? server : -1, .events = POLLOUT},
    };
    int64_t wait = wake - earlier(wake, now());
    struct timespec timeout = {wait / SECOND, wait % SECOND * 1000};
    if (ppoll(files, 3, &timeout, &while_waiting) < 0 && errno != EINTR) die("poll");

    if (was_resized) {
      was_resized = 0;
      struct winsize size = terminal_size();
      foretype_U8ListOrProblem resized = foretype_Session_resize(session, size.ws_col, size.ws_row);
      if (resized.kind == foretype_U8ListOrProblem_ok) show(resized.ok);
      ioctl(server, TIOCSWINSZ, &size);
    }

    Packet *packet;
    if (files[0].revents && (packet = take_from(STDIN_FILENO, &up, delay))) {
      show(foretype_Session_press(session, (foretype_Bytes){packet->data, packet->size}, now()));
    }

    if (files[1].revents) take_from(server, &down, delay);
    if (files[2].revents & POLLOUT) send_to(server, &up);

    for (; (packet = arrived(&down)); down.delivered++) {
      show(foretype_Session_receive(session, (foretype_Bytes){packet->data, packet->size}, now()));
    }

    show(foretype_Session_tick(session, now()));
  }

  show(foretype_Session_withdraw(session));
}

int main(int argc, char **argv) {
  char *end = NULL;
  long round_trip_ms = argc >= 3 ? strtol(argv[1], &end, 10) : -1;
  if (round_trip_ms < 0 || round_trip_ms > INT32_MAX || end == argv[1] || *end) {
    fputs("usage: slowterm ROUND_TRIP_MS COMMAND [ARGUMENT...]\n", stderr);
    return 2;
  }

  int64_t round_trip = round_trip_ms * 1000;
  struct winsize size = terminal_size();
  foretype_SessionOrProblem made =
      foretype_Session_new(size.ws_col, size.ws_row, SECOND + 2 * round_trip);
  if (made.kind != foretype_SessionOrProblem_ok) {
    fputs("slowterm: the terminal doesn't report its size\n", stderr);
    return 1;
  }

  int server, status;
  pid_t child = forkpty(&server, NULL, NULL, &size);
  if (child < 0) die("forkpty");
  if (child == 0) {
    execvp(argv[2], argv + 2);
    die(argv[2]);
  }

  if (fcntl(server, F_SETFL, O_NONBLOCK) < 0) die("fcntl");
  enter_raw_mode();
  relay(&made.ok, server, round_trip / 2);
  foretype_drop_Session(&made.ok);

  close(server);
  if (waitpid(child, &status, 0) < 0) die("waitpid");
  return WIFEXITED(status) ? WEXITSTATUS(status) : 128 + WTERMSIG(status);
}
