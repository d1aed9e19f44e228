# Foretype
Predictive typing echo, as a library for terminal clients written in C. On a slow connection it shows insertions (underlined), Backspace, Delete, Left, Right, Ctrl-U and Ctrl-Y at once, and then confirms or withdraws them as the server's output arrives. It works in a shell, and in full-screen programs such as tmux and vim. It does no input or output itself.

## Build it and try it
    stet build --lib c foretype.stet -o dist/c
    cc -O2 -Idist/c hosts/c/slowterm.c dist/c/libforetype.a -pthread -lutil -o dist/slowterm
    dist/slowterm 600 bash

That runs bash behind a link with a round trip of 600 ms. Type a long command and edit it, and then try `read -sp Password:`, `tmux` and `vim`. To ship the library, build it with `release` in place of `build`.

## Call it
Include `foretype.h`. hosts/c/first.c is the smallest caller, and hosts/c/slowterm.c is a whole client.

| When | Call `foretype_Session_…` | Then |
|-|-|-|
| You connect | `new(columns, rows, patience)` | Check `kind`, and keep `ok` |
| The user types | `press(session, keys, now)` | Write the result, and send your keys as they are |
| The server sends something | `receive(session, output, now)` | Write the result in place of the output |
| You're about to wait | `deadline(session)` | If there is one, wake by then |
| You wake | `tick(session, now)` | Write the result |
| The window's size changes | `resize(session, columns, rows)` | Check `kind`, and write `ok` |
| The connection ends | `withdraw(session)` | Write the result, and call `foretype_drop_Session` |

- Write every result to the terminal, in order, and free it with `foretype_drop_U8List`. Pass any messages of your own through `receive` too.
- Times are microseconds on a clock that doesn't go back. Keep them within 10,000 years: a time such as `INT64_MAX` aborts the program.
- `patience` is how many microseconds a guess may go unanswered, so make it well over the round trip. It can be from 1 to `foretype_max_patience`, which is 2^60 and as good as never. Any other gets `bad_patience`.
- Use a session from one thread at a time.

The terminal has to behave like xterm, use UTF-8, and give characters their usual widths as of Unicode 17. If it's sent side margins, it has to obey them. A session starts with the cursor at the start of a blank row, nothing below it, and no colors or other character sets selected, as a shell leaves it for a command.

## Limits
**A password can still be shown.** The library takes an echo as proof that no password is being typed, and then shows what was typed straight after it. The bytes can mislead it when:
- The password is typed so early that the server echoes its start.
- It's typed straight after an echoed answer that needs no Enter, such as `y`.
- Its prompt stalls, and then goes on with just the password's first letter or letters. The command that bash fills in after Ctrl-O counts as part of a prompt.
- Its command is run by a key other than Enter or Ctrl-O, such as Ctrl-X Ctrl-E or one that you've bound, and it's typed before that command's echo.
- Its mask is a letter or a digit that it begins with.
- It needs no Enter, and the next thing that's typed begins as it does, with no pause or output between them. Output doesn't help if the line had an earlier echo, and the password followed a key such as Ctrl-W.
- The link stalls for longer than the patience with a command still to be echoed, and a password that begins as it does is typed on a new line before that echo. The stall has to come before the session's first Enter, or once output has taken the cursor off the line that the last Enter ended. The start of an earlier command's answer does that, and so does a job's message.
- A command from Up or Tab is entered ahead of its prompt, and a password that begins as it does is typed before its echo. This also takes such a stall, or text on the line that passed for the prompt.
- On the full screen, one read leaves a visible cursor on some other line, the password is typed, and the next read adds just its first letter or letters there. After Enter, a status line on the last row and other panes don't count, until a special key such as Ctrl-W or Ctrl-B is pressed. They do if a read had left the cursor there between the last echo and Enter.

If a password does reach the screen and Ctrl-U takes it back, Ctrl-Y can show it again.

**Ctrl-O counts as Enter,** in all that's said here, since it runs a command in bash. Where it runs nothing, as in vim, that may cost guesses: there are no more until an echo on a new line.

**Ctrl-Y shows nothing where there's no telling what Ctrl-U took.** A Ctrl-U that's guessed took what its guess removed. If it wasn't guessed, or its guess was withdrawn, the server has to show all that I'd typed before the cursor, and then erase just that, before the next echo. So Ctrl-Y has no text, not even an older one, after such a Ctrl-U that:
- Took text which the server never showed. That may be a password, or keys that came so close together that the server drew none of them.
- Took more than I'd typed since the last Enter or special key, such as a command from Up or Tab, or what was there before Home or End.
- Came straight after a special key, or after Right at the end of the line, even if it took nothing.
- Took text that had wrapped, had a wide character, or was longer than 1,024 characters.
- Took only copies of one character that isn't a letter or a digit, as `**` may be a mask.
- On the full screen, had its text shown and erased by the same read that brought its line.

**Ctrl-Y can guess wrong,** and is then withdrawn as any guess is. The library keeps one text for the whole session, so it doesn't know that vim's Ctrl-Y does something else, that another program's Ctrl-U left the shell's text alone, that Alt-D or Alt-Backspace changed it, or that a Ctrl-U ahead of the prompt took what bash filled in after Ctrl-O. And on a line with text that I didn't type, an earlier key that erases just what I then type and take back can pass for that Ctrl-U, so that only the end of its text is guessed.

**Output elsewhere keeps a pause from clearing doubts,** since it can hold up an echo. Beside a clock or a log that's never quiet for as long as the patience, a command that's recalled and entered ahead of its prompt stops the guessing for as long as that output goes on.

**A new line in vim gets its guesses late.** It has no prompt, so its first word might be the start of one that asks for a password. Steady typing is only guessed from the second or third word.

**A repainted line may or may not be a new one.** The rule is that it's new if it and the line above it were both repainted, and one of them has changed. At the top of a pane, the line below is used. My line only counts as changed after Enter, and not if it has just grown. So where tmux scrolls by repainting, a command gets no guesses if those two lines read as they did before, as in a pane full of empty prompts. And if one repaint of both brings a late correction to the line that Enter ended, that line passes for a new one.

**Other lines on the full screen that get no guesses,** because the bytes can't show that they're mine and new:
- A line that the cursor rested on between the last echo and Enter, until there's an echo elsewhere. In vim, a quick `:w` and Enter looks just like a trip to the status line.
- After Enter, a line in another pane, or on a last row that had text, until a special key or another Enter is pressed.
- A line that the cursor came to while it was hidden, until it's shown.

**What the library can't follow on the full screen** gets no guesses until the program erases or prints it again. A picture or a sequence that isn't understood costs the whole screen. Cells that are erased with a background color are never guessed over, so a vim color scheme that sets one may get few guesses. A `│` in ordinary text divides the row as a border does, and so does a `←` or `→` that's straight above or below it.

**A border of plain `|` or digits is taken for text,** along with any arrow in it. vim has one between its windows, and so does tmux with `pane-border-lines simple` or `number`. A guess can cross it, push the next pane's text along and put the cursor there, until it's withdrawn.

**Guessing stays off where there's no telling how later text will look.** To get it back, run `printf '\033c'`, which resets the terminal and clears the screen. It can be off after:
- A style that the library doesn't know, or a curly underline, an overline or a color with colons that's left on. A sequence that can't be read, U+009B or a stray `tput rmcup` may set any style. `tput sgr0; clear` is enough for these.
- Another character set that's left selected, as by 0x0E once one has been chosen for it. `cat` of a binary file can do that, or leave other modes on.
- U+0090, U+0098 or U+009D to U+009F, as in `”` or `ß` encoded twice. Some terminals then hide all output up to the next escape sequence, so that sequence's line gets no guesses either. `clear` is enough for these.

**A resize through a guess can leave the line wrong** until the server redraws it. Some of the guess may stay, or real text may be erased. Widening the window can do that too, on a line that had wrapped.

**Emoji** are taken to have xterm's widths. In a terminal that differs, guesses near the right edge can leave the line wrong. A line with a joined emoji, such as 👩‍💻, gets no guesses.

**Among the server's own underlined text,** guesses are still shown, and look like real characters.

**A redraw can pass for an answer.** Output that takes the line through what keys predicted counts as their answer, even if the server was only redrawing. So keys that cancel out, such as Left and Right, don't expire if a redraw crosses the place where the first one put the cursor. If their own answers then begin to come before their deadlines, they're guesses again, and the guessing goes on.

**An answer can be missed,** which stops the guessing until the next echo. That happens if a read ends partway through it with the cursor where no key put it, or if a Backspace follows Left and Right and the shell suggests just the text that it deleted. A read may end between the characters that Ctrl-Y puts back, though, or as the cursor goes back over Ctrl-U's text before any is erased.

## What's proved
On the full screen, "line" and "row" here mean my pane's part of the row.

**Passwords**
- Enter (CR or LF) or Ctrl-O (the byte 0x0F) stops the guessing, and no key can start it. While it's stopped, typing adds nothing to the screen.
- What's typed between Enter and the next new line is never shown as a guess, then or later, unless Ctrl-Y brings it back. Any new line counts, even one from an earlier command. That a password stays hidden when it's typed after that, as it usually is at its prompt, is only tested.
- Ctrl-Y's text is only ever copied from characters on the line that aren't concealed. They may be guesses that the server hasn't echoed. While the guessing is stopped, no key gives it new text. That it copies from the line that's on my screen is only tested.
- Only output can start the guessing again, and not on the line that Enter ended. It has to leave characters that I typed just before the cursor, with a letter or a digit among them that isn't concealed.

**The screen**
- `receive` returns the server's bytes whole. If there's no guess before or after the call, it returns nothing else.
- The bytes that draw guesses leave the row showing the predicted line. Those that take them away put back every cell, the cursor and the selected colors. Neither leaves the row or begins a wrap. Guesses come off before the server's bytes are written.
- On the full screen, a guess never changes anything beyond a border of `│`, `┃`, `║` or their junctions, or beyond a `←` or `→` that has one of those straight above or below it, and never puts the cursor there. That a border still counts when its style is unknown is only tested. A guess can cross any other border (see Limits).
- Whatever is drawn beyond the server's own characters is underlined, and was typed or put back by Ctrl-Y. In the line that's predicted for Ctrl-Y, all of its text is underlined. That it stays so until it's answered is only tested.
- No output changes the size that the library takes the window to have, which is the last one that you gave it.

What the bytes do is proved of a model of one xterm row, src/display.stet. It holds if the real row is as the library believes, which is only tested, and it doesn't cover what the terminal itself does to a row in a resize.

**Wrong guesses**
- Whatever is shown has a deadline. Once that has come, `tick` and `press` drop every guess and stop the guessing, and `receive` leaves no guess that's overdue. More typing doesn't put the deadline off. That each guess waits just as long as your `patience` is only tested.
- After output, guesses stay only if the server is on the same line, and its text before the cursor is unchanged or is what my keys predicted at some stage. That may be partway through a Ctrl-U or a Ctrl-Y, or at a key that a redraw seemed to answer. Otherwise the guesses go, and the guessing stops. Output that ends inside a sequence hides them until that can be checked.
- Ctrl-B and Ctrl-F stop the guessing on the full screen.
- `withdraw` and a successful `resize` take every guess away, and stop the guessing.

**Crashes and keys**
- No call panics. One can still abort if memory runs out, or if it's given a time that's out of range. A patience that's out of range is refused.
- Keys can't be changed, since the library is only given them to read.

## What's only tested
- **That the library follows the server's output rightly,** and so that the whole screen matches that output once guesses are settled. What it knows of the row is compared with a small emulator after each piece of random output. Random sessions are also played with and without the library, in the emulator and in tmux, and the screens compared. Only the emulator has side margins or is resized, and it doesn't wrap its text again.
- **What counts as a new line, and telling an echo from a prompt, a mask or an earlier key.** That's what protects a password that's typed once the new line has come, and it can't always be done (see Limits). Which styles conceal text is only tested too.
- That guessing comes back after odd output just when it can. Random styles, character sets and doubly encoded text go to an emulator that obeys them all, and to one that ignores what only some terminals know.
- That synchronized updates get the same guesses as other output.
- That anything is guessed at all, and that guesses are right for an ordinary line editor.
- How much Ctrl-U removes, that Ctrl-Y's text is what the latest Ctrl-U took, and when there's no telling.
- Which line of the full screen is mine: that output elsewhere is no surprise, no answer and no echo, and that guesses are withdrawn when a read ends away from my line, or the full screen is entered or left.
- That an answered key doesn't expire, however the answers are grouped into reads, and that keys which cancel out do expire if they get no answer.
- Recognizing keys, other than CR, LF and 0x0F, and Ctrl-B and Ctrl-F on the full screen.
- The C callers, including slowterm with a real bash, tmux and vim.
- That memory doesn't grow with the input. Ordinary output passes at about 75 MB/s. On a full screen of 200 by 50 it's about 30 MB/s, or 3 MB/s in a pane that scrolls between side margins. The largest that's followed, 1,000 by 1,000, takes about 30 MB, and over a millisecond for each such scroll. Taking back and bringing back 32,768 characters 128 times takes about half a second.

test/hosts.sh and test/flood.sh run the C tests. They need cc and python3, and skip the tests that need tmux or vim if those are missing. NOTES.md says when nothing is guessed.
