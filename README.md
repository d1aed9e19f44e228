# Foretype
Foretype is a library for terminal clients that are written in C. On a slow connection, each letter that you type takes a round trip to appear. Foretype shows it at once as an underlined *guess*, and then confirms or withdraws the guess as the server's output arrives. It guesses insertions, Backspace, Delete, Left, Right, Ctrl-U and Ctrl-Y. It works in a shell, and on the *full screen* that programs such as tmux and vim use.

It's built to keep these promises:
- **A silent password prompt stays silent.** After Enter, nothing is guessed until the server has echoed a character on the new line.
- **A wrong guess doesn't stay.** If the server does something else, or doesn't answer in time, the guesses are withdrawn until the next echo.
- **Guesses leave no trace.** Once they're settled, the screen is just what the server's output alone would have shown.
- **Nothing else is changed.** Your keys and the server's bytes pass as they are. The library does no input or output itself.

Parts of these are [proved](#whats-proved), and the rest is [only tested](#whats-only-tested). They have [limits](#limits), including some ways in which a password can still be shown. NOTES.md has the finer rules about what's guessed and when.

## Build it and try it
You need `stet` and a C compiler. Run these commands in the project's folder.

```sh
stet build --lib c foretype.stet -o dist/c
cc -O2 -Idist/c hosts/c/slowterm.c dist/c/libforetype.a -pthread -lutil -o dist/slowterm
dist/slowterm 600 bash
```

The first writes foretype.h and libforetype.a to dist/c. The others build and run a small client, which puts bash behind a link with a round trip of 600 ms. Type a long command and edit it, and then try `read -sp Password:`, `tmux` and `vim`. To ship the library, build it with `release` in place of `build`.

## Call it
Your client keeps the connection. It gives a session each key and each piece of output, and writes whatever the session returns to the terminal. This example plays both sides, and prints those bytes so that you can read them. Save it as example.c.

```c
#include <stdio.h>
#include <string.h>

#include "foretype.h"

static foretype_Bytes bytes(const char *text) {
  return (foretype_Bytes){(const uint8_t *)text, strlen(text)};
}

// A real client would write these bytes to its terminal.
static void show(const char *step, foretype_U8List result) {
  printf("%-16s\"", step);
  for (size_t at = 0; at < result.size; at++) {
    if (result.data[at] == 0x1B) printf("\\e");
    else putchar(result.data[at]);
  }
  puts("\"");
  foretype_drop_U8List(&result);
}

int main(void) {
  // The window is 80 by 24, and a guess may wait 2 seconds for its answer.
  foretype_SessionOrProblem made = foretype_Session_new(80, 24, 2000000);
  if (made.kind != foretype_SessionOrProblem_ok) return 1;
  foretype_Session *session = &made.ok;

  show("the prompt", foretype_Session_receive(session, bytes("$ "), 0));
  show("you type l", foretype_Session_press(session, bytes("l"), 100000));
  show("l is echoed", foretype_Session_receive(session, bytes("l"), 600000));
  show("you type s", foretype_Session_press(session, bytes("s"), 700000));
  show("s is echoed", foretype_Session_receive(session, bytes("s"), 1200000));
  show("the link closes", foretype_Session_withdraw(session));
  foretype_drop_Session(session);
}
```

Once you've built the library, compile and run it like this.

```sh
cc -Idist/c example.c dist/c/libforetype.a -pthread -o example && ./example
```

The `l` isn't shown until the server echoes it. The `s` is then shown at once and underlined, and that guess is erased when the real one arrives.

```text
the prompt      "$ "
you type l      ""
l is echoed     "l"
you type s      "\e[0;4ms\e[0m"
s is echoed     "\e[1D\e[X\e[1Dls"
the link closes ""
```

A whole client makes the calls below, as hosts/c/slowterm.c does.

| When | Call `foretype_Session_…` | Then |
|-|-|-|
| You connect | `new(columns, rows, patience)` | Check `kind`, and keep `ok` |
| The user types | `press(session, keys, now)` | Write the result, and send your keys as they are |
| The server sends something | `receive(session, output, now)` | Write the result in place of the output |
| You're about to wait | `deadline(session)` | If there is one, wake by then |
| You wake | `tick(session, now)` | Write the result |
| The window's size changes | `resize(session, columns, rows)` | Check `kind`, and write `ok` |
| The connection ends | `withdraw(session)` | Write the result, and call `foretype_drop_Session` |

- Write every result to the terminal, in order, and free it with `foretype_drop_U8List`. Pass any messages of your own through `receive` too.
- Times are microseconds on a clock that doesn't go back. Keep them within 10,000 years: a time such as `INT64_MAX` aborts the program.
- `patience` is how many microseconds a guess may go unanswered, so make it well over the round trip. It can be from 1 to `foretype_max_patience`, which is 2^60 and as good as never. Any other value is refused with `bad_patience`.
- Use a session from one thread at a time.

The terminal has to behave like xterm, use UTF-8, and give characters their usual widths as of Unicode 17. If it's sent side margins, it has to obey them. A session starts with the cursor at the start of a blank row, nothing below it, and no colors or other character sets selected, as a shell leaves it for a command.

## What's proved
`stet prove` checks these for every input. On the full screen, "line" and "row" mean your pane's part of the row.

**Passwords**
- Enter (CR or LF) or Ctrl-O (the byte 0x0F) stops the guessing, and no key can start it. While it's stopped, typing adds nothing to the screen.
- What's typed between Enter and the next new line is never shown as a guess, then or later, unless Ctrl-Y brings it back. Any new line counts, even one from an earlier command. That a password stays hidden when it's typed after that, as it usually is at its prompt, is only tested.
- Ctrl-Y's text is only ever copied from characters on the line that aren't concealed. They may be guesses that the server hasn't echoed. While the guessing is stopped, no key gives it new text. That it copies from the line that's on your screen is only tested.
- Only output can start the guessing again, and not on the line that Enter ended. It has to leave characters that you typed just before the cursor, with a letter or a digit among them that isn't concealed.

**The screen**
- `receive` returns the server's bytes whole. If there's no guess before or after the call, it returns nothing else.
- The bytes that draw guesses leave the row showing the predicted line. Those that take them away put back every cell, the cursor and the selected colors. Neither leaves the row or begins a wrap. Guesses come off before the server's bytes are written.
- On the full screen, a guess never changes anything beyond a border of `│`, `┃`, `║` or their junctions, or beyond a `←` or `→` that has one of those straight above or below it, and never puts the cursor there. That a border still counts when its style is unknown is only tested. A guess can cross any other border (see Limits).
- Whatever is drawn beyond the server's own characters is underlined, and was typed or put back by Ctrl-Y. In the line that's predicted for Ctrl-Y, all of its text is underlined. That it stays so until it's answered is only tested.
- No output changes the size that the library takes the window to have, which is the last one that you gave it.

What the bytes do is proved of a model of one xterm row, src/display.stet. It holds if the real row is as the library believes, which is only tested, and it doesn't cover what the terminal itself does to a row in a resize.

**Wrong guesses**
- Whatever is shown has a deadline. Once that has come, `tick` and `press` drop every guess and stop the guessing, and `receive` leaves no guess that's overdue. More typing doesn't put the deadline off. That each guess waits just as long as your `patience` is only tested.
- After output, guesses stay only if the server is on the same line, and its text before the cursor is unchanged or is what your keys predicted at some stage. That may be partway through a Ctrl-U or a Ctrl-Y, or at a key that a redraw seemed to answer. Otherwise the guesses go, and the guessing stops. Output that ends inside a sequence hides them until that can be checked.
- Ctrl-B and Ctrl-F stop the guessing on the full screen.
- `withdraw` and a successful `resize` take every guess away, and stop the guessing.

**Crashes and keys**
- No call panics. One can still abort if memory runs out, or if it's given a time that's out of range. A patience that's out of range is refused.
- Keys can't be changed, since the library is only given them to read.

## What's only tested
- **The library follows the server's output rightly,** so the whole screen matches that output once guesses are settled. What it knows of the row is compared with a small emulator after each piece of random output. Random sessions are also played with and without the library, in the emulator and in tmux, and the screens are compared. Only the emulator has side margins or is resized, and it doesn't wrap its text again.
- **It knows a new line, and tells an echo from a prompt, a mask or an earlier key.** That's what protects a password that's typed once the new line has come, and it can't always be done (see Limits). Which styles conceal text is only tested too.
- Keys do get guessed, and the guesses are right for an ordinary line editor.
- An answered key doesn't expire, however the answers are grouped into reads. Keys that cancel out do expire if they get no answer.
- Ctrl-U removes the right amount. Ctrl-Y's text is what the latest Ctrl-U took, or nothing where there's no telling.
- The library knows which line of the full screen is yours. Output elsewhere is no surprise, no answer and no echo. Guesses are withdrawn when a read ends away from your line, or when the full screen is entered or left.
- Synchronized updates, which are marked by `ESC P = 1 s ESC \` and `ESC P = 2 s ESC \`, get the same guesses as other output.
- Guessing comes back after odd output just when it can. Random styles, character sets and doubly encoded text go to an emulator that obeys them all, and to one that ignores what only some terminals know.
- Keys are recognized rightly. That's proved only for CR, LF and 0x0F, and for Ctrl-B and Ctrl-F on the full screen.
- The C callers work, including the example above, and slowterm with a real bash, tmux and vim.
- Memory doesn't grow with the input.

Ordinary output passes at about 75 MB/s. On a full screen of 200 by 50 it's about 30 MB/s, or 3 MB/s in a pane that scrolls between side margins. The largest full screen that's followed, 1,000 by 1,000, takes about 30 MB, and over a millisecond for each such scroll. Taking back and bringing back 32,768 characters 128 times takes about half a second.

`stet test --scripts` runs all the tests. Those in C need cc and python3, and the ones that need tmux or vim are skipped if those are missing.

## Limits
Look under what you saw:
- [A password is shown](#a-password-is-shown)
- [The line stays wrong](#the-line-stays-wrong)
- [A guess is wrong or misleading for a moment](#a-guess-is-wrong-or-misleading-for-a-moment)
- [Ctrl-Y shows nothing](#ctrl-y-shows-nothing)
- [There are no guesses, in a shell or anywhere else](#there-are-no-guesses-in-a-shell-or-anywhere-else)
- [There are no guesses in tmux, vim or another full-screen program](#there-are-no-guesses-in-tmux-vim-or-another-full-screen-program)

Ctrl-O counts as Enter in every rule and limit, on the full screen too, since it runs a command in bash. A *special key* is one that the library never guesses, such as Tab, Up, Home or Ctrl-W.

### A password is shown
The library takes an echo as proof that no password is being typed, and then shows what was typed straight after it. The bytes can mislead it in these cases:
- The password is typed so early that the server echoes its start.
- It's typed straight after an echoed answer that needs no Enter, such as `y`.
- Its prompt stalls, and then goes on with just the password's first letter or letters. The command that bash fills in after Ctrl-O counts as part of a prompt.
- Its command is run by a key other than Enter or Ctrl-O, such as Ctrl-X Ctrl-E or one that you've bound, and it's typed before that command's echo.
- Its mask is a letter or a digit that it begins with.
- It needs no Enter, and the next thing that's typed begins as it does, with no pause or output between them. Output doesn't help if the line had an earlier echo, and the password followed a key such as Ctrl-W.
- The link stalls for longer than the patience with a command still to be echoed, and a password that begins as it does is typed on a new line before that echo. The stall has to come before the session's first Enter, or once output has taken the cursor off the line that the last Enter ended. The start of an earlier command's answer does that, and so does a job's message.
- A command from Up or Tab is entered ahead of its prompt, and a password that begins as it does is typed before its echo. This also takes such a stall, or text on the line that passed for the prompt.
- On the full screen, one read leaves a visible cursor on some other line, the password is typed, and the next read adds just its first letter or letters there. After Enter, a status line on the last row and other panes don't count, until a special key such as Ctrl-W or Ctrl-B is pressed. They do if a read had left the cursor there between the last echo and Enter.

If a password does reach the screen and Ctrl-U takes it back, Ctrl-Y can show it again. That includes one that was echoed in the terminal's own background color, such as black on black, since the library doesn't know that color.

### The line stays wrong
- **The terminal disagrees on a character's width.** One such as `☰` in a prompt can leave the middle of a command garbled.
- **The terminal's emoji don't have xterm's widths.** Guesses near the right edge can then leave the line wrong.
- **The window is resized through a guess.** Some of the guess may stay, or real text may be erased, until the server redraws the line. Widening the window can do that too, on a line that had wrapped.

### A guess is wrong or misleading for a moment
**Ctrl-Y can guess wrong,** and is then withdrawn as any guess is. The library keeps one text for the whole session, so it goes on offering that text in these cases:
- Ctrl-Y does something else, as in vim.
- You're in another pane, whose shell has its own text.
- The Ctrl-U went to another program, and left the shell's text alone.
- Alt-D, Alt-Backspace or Ctrl-X Backspace has changed the shell's text.
- A Ctrl-U ahead of the prompt took what bash filled in after Ctrl-O.

And on a line with text that you didn't type, an earlier key that erases just what you then type and take back can pass for that Ctrl-U, so that only the end of its text is guessed.

**A border of plain `|` or digits is taken for text,** along with any arrow in it. vim has one between its windows, and so does tmux with `pane-border-lines simple` or `number`. A guess can cross it, push the next pane's text along and put the cursor there, until it's withdrawn.

**A redraw can pass for an answer.** Output that takes the line through what keys predicted counts as their answer, even if the server was only redrawing. So keys that cancel out, such as Left and Right, don't expire if a redraw crosses the place where the first one put the cursor. If their own answers then begin to come before their deadlines, they're guesses again, and the guessing goes on.

**Guesses look like real characters among the server's own underlined text,** where they're still shown.

### Ctrl-Y shows nothing
It shows nothing where there's no telling what Ctrl-U took. A Ctrl-U that's guessed took what its guess removed. If it wasn't guessed, or its guess was withdrawn, the server has to show all that you'd typed before the cursor, and then erase just that, before the next echo. Otherwise it may be a password. So Ctrl-Y has no text, not even an older one, after such a Ctrl-U that:
- Took text which the server never showed. That may be a password, or keys that came so close together that the server drew none of them.
- Took more than you'd typed since the last Enter or special key, such as a command from Up or Tab, or what was there before Home or End.
- Came straight after a special key, or after Right at the end of the line, even if it took nothing.
- Took text that had wrapped, had a wide character, or was longer than 1,024 characters.
- Took only copies of one character that isn't a letter or a digit, as `**` may be a mask.
- On the full screen, had its text shown and erased by the same read that brought its line.

Ctrl-Y can also lose its text after the `q` that ends a pager, if you then press Ctrl-U on the empty line.

### There are no guesses, in a shell or anywhere else
**Guessing stays off where there's no telling how later text will look.** To get it back, run `printf '\033c'`, which resets the terminal and clears the screen. It can be off after:
- A style that the library doesn't know, or a curly underline, an overline or a color with colons that's left on. A sequence that can't be read, U+009B or a stray `tput rmcup` may set any style. `tput sgr0; clear` is enough for these.
- Another character set that's left selected, as by 0x0E once one has been chosen for it. `cat` of a binary file can do that, or leave other modes on.
- U+0090, U+0098 or U+009D to U+009F, as in `”` or `ß` encoded twice. Some terminals then hide all output up to the next escape sequence, so that sequence's line gets no guesses either. `clear` is enough for these.

**Some output and some programs cost guesses for a while.**
- After `tput reset`, there may be none until `clear`.
- A line with a joined emoji, such as 👩‍💻, gets none.
- Python 3.13's prompt may get none, and nor may a search in less.

**Some keys can stop the guessing.**
- Right or Delete may stop it on a space that ends the line.
- Where Ctrl-O runs nothing, as in vim, there are no more guesses until an echo on a new line.

**An answer can be missed,** which stops the guessing until the next echo. That happens if a read ends partway through it with the cursor where no key put it, or if a Backspace follows Left and Right and the shell suggests just the text that it deleted. A read may end between the characters that Ctrl-Y puts back, though, or as the cursor goes back over Ctrl-U's text before any is erased.

**Output elsewhere keeps a pause from clearing doubts,** since it can hold up an echo. Beside a clock or a log that's never quiet for as long as the patience, a command that's recalled and entered ahead of its prompt stops the guessing for as long as that output goes on.

### There are no guesses in tmux, vim or another full-screen program
**In tmux,** there may be none for the command after a `clear` on the top row, or for some lines after a joined emoji, even in another pane.

**In vim, a new line gets its guesses late.** It has no prompt, so its first word might be the start of one that asks for a password. Steady typing is only guessed from the second or third word. A line may get none if you begin it with Escape, `O` and `M`, since those are also the bytes of the keypad's Enter.

**A repainted line may or may not be a new one.** The rule is that it's new if it and the line above it were both repainted, and one of them has changed. At the top of a pane, the line below is used. Your line only counts as changed after Enter, and not if it has just grown. So where tmux scrolls by repainting, a command gets no guesses if those two lines read as they did before, as in a pane full of empty prompts. And if one repaint of both brings a late correction to the line that Enter ended, that line passes for a new one.

**These lines get no guesses,** because the bytes can't show that they're yours and new:
- A line that the cursor rested on between the last echo and Enter, until there's an echo elsewhere. In vim, a quick `:w` and Enter looks just like a trip to the status line.
- After Enter, a line in another pane, or on a last row that had text, until a special key or another Enter is pressed.
- A line that the cursor came to while it was hidden, until it's shown.

**What the library can't follow** gets no guesses until the program erases or prints it again. A picture or a sequence that isn't understood costs the whole screen. Cells that are erased with a background color are never guessed over, so a vim color scheme that sets one may get few guesses.

**Some ordinary text divides the row as a border does.** That goes for a `│`, for a `←` or `→` that's straight above or below one, and for a `╳` in the plain style.
