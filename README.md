# Foretype
Predictive typing echo, as a library for terminal clients written in C. On a slow connection it shows insertions (underlined), Backspace, Delete, Left and Right at once, and then confirms or withdraws them as the server's output arrives. It does no input or output itself.

## Build it and try it
    stet build --lib c foretype.stet -o dist/c
    cc -O2 -Idist/c hosts/c/slowterm.c dist/c/libforetype.a -pthread -lutil -o dist/slowterm
    dist/slowterm 600 bash

That runs bash behind a link with a round trip of 600 ms. Type a long command and edit it, and then try `read -sp Password:`. To ship the library, build it with `release` in place of `build`.

## Call it
Include `foretype.h`. hosts/c/first.c is the smallest caller, and hosts/c/slowterm.c is a whole client.

| When | Call `foretype_Session_…` | Then |
|-|-|-|
| You connect | `new(columns, rows, patience)` | Check `kind`, and keep `ok` |
| The user types | `press(session, keys, now)` | Write the result, and send your keys as they are |
| The server sends something | `receive(session, output, now)` | Write the result in place of the output |
| You're about to wait | `deadline(session)` | If there is one, wake by then |
| You wake | `tick(session, now)` | Write the result |
| The window's size changes | `resize(session, columns, rows)` | Check `kind`, and write `ok` |
| The connection ends | `withdraw(session)` | Write the result, and call `foretype_drop_Session` |

- Write every result to the terminal, in order, and free it with `foretype_drop_U8List`. Pass any messages of your own through `receive` too.
- Times are microseconds on a clock that doesn't go back. `patience` is how long a guess may go unanswered, so make it well over the round trip.
- Use a session from one thread at a time.

The terminal has to behave like xterm, use UTF-8, and give characters their usual Unicode widths. A session starts with the cursor at the start of a blank row, nothing below it, and no colors selected, as a shell leaves it for a command.

## What's proved
- Enter (CR or LF) stops the guessing, and no key can start it. While it's stopped, typing adds nothing to the screen.
- Once it's stopped and no guesses are left, only output can start it. That output has to leave a recently typed character just before the cursor, on another line than the one Enter was pressed on. Reading the line from the server's bytes is only tested, and so is telling that character from part of a prompt or a mask.
- `receive` returns the server's bytes whole. If there's no guess before or after the call, it returns nothing else.
- `tick` drops every guess and stops the guessing once the deadline has come, and more typing doesn't put the deadline off.
- In a predicted line, each character is underlined or was on the line already. A prediction leaves the last column alone, and any cell that's marked unknown.
- No call panics. One can still abort if memory runs out, or if it's given a time that's thousands of years out of range.

Keys can't be changed, since the library is only given them to read.

## What's only tested
- **That the screen matches the server's output exactly once guesses are settled.** Random sessions are played with and without the library, in a small emulator and in tmux, and the screens compared.
- That guesses are right for an ordinary line editor, and are withdrawn on a surprise.
- The C callers, including slowterm with a real bash.
- That memory doesn't grow with the input. Ordinary output passes at about 80 MB/s.

test/hosts.sh runs the C tests. It needs cc and python3, and skips the tmux tests if tmux is missing. NOTES.md says when nothing is guessed, and where the rules have limits.
