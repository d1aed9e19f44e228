# Reviews

## 2027-01-08, of 4d16b45

### What I tried
All of it went through the built C library.
- 650 random editing sessions with Ctrl-U and Ctrl-Y, against a real bash 5.2, alone and in six layouts of tmux 3.3a. About half had a colored prompt, Ctrl-C, Ctrl-L, `clear`, `less` and changes of pane. No settled screen differed from the server's output.
- By hand: vim, dash, Python's prompt, a noisy pane, other `TERM`s, bracketed paste, and a password that's taken back at a silent prompt, which stayed hidden.
- 1,500 sessions of random bytes and resizes, empty input, and the longest patience in the year 9,999. Nothing crashed, and all output came back whole.
- Long pastes and repeated characters. They're only slow in a window such as 65,535 columns wide.

### Bugs
Each was also seen through `slowterm 1000` in a real terminal. None shows a password or outlasts the line.

**1. A guess crosses into the next tmux pane where the border has an arrow in it.** Since fixed. README.md gives numbered borders as a limit.
- Input: in a window of 40 by 6, run tmux with `set -g pane-border-indicators arrows`, split side by side, with `one` and `two` on the right pane's first rows. In the left pane press Enter, to reach row 2. Type `a`, wait for its echo, and type the rest of the alphabet.
- Right: the guesses stop short of the border, as they do at a `│`. Rule 9 in NOTES.md says that a guess never changes anything outside my pane or puts the cursor there, and README.md called that proved.
- Seen: until the server answers, row 2 is `$ abcdefghijklmnopqrstuvwxyz←two`. The border and `two` have moved 8 columns, and the cursor is in the right pane. Borders are pushed along with `pane-border-lines number` too.

**2. In tmux, the command after a `clear` on the top row gets no guesses.**
- Input: in a new tmux with bash, type `clear` and Enter. Wait for the prompt, and for longer than the patience. Type `e`, wait for its echo, and type `cho hi`.
- Right: `cho hi` is shown at once, since the server has echoed a character on the new line. That's what happens after a `clear` on a lower row. The line has changed from `$ clear` to `$ `, so this isn't README.md's case of lines that read as they did before.
- Seen: nothing on that line is guessed, however many echoes and pauses come.

**3. Ctrl-Y loses its text after the `q` that ends a pager.**
- Input: in bash, type `ls` and Ctrl-U, and run `less` on a long file. Press `q`, wait for the prompt, and press Ctrl-U on the empty line. Type `x`, wait for its echo, and press Ctrl-Y.
- Right: `$ xls` at once. The ticket skips a Ctrl-U that took nothing, and has Ctrl-Y work after other commands. README.md's list of where there's no telling doesn't have this case.
- Seen: `$ x`, and the guessing stops. tmux's Ctrl-B `o`, there and back, has the same effect as `q`.
- Likewise, type `q`, `ls` and Ctrl-U before the prompt is back. The server shows `ls` and erases just that, but a later Ctrl-Y shows nothing.

### For the owner to decide
These gaps are known or look deliberate. I saw each of them, and each could hurt.
- **A stalled link can show a password, in a way that README.md's Limits don't list.** With a patience of 2,000, type `cd` and Enter at 0, `su` at 100, and Enter at 2,200. The server sends `cd\r\n$ ` at 2,300, I type `sunshine` ahead of its prompt, and it sends `su`. The row shows `$ sunshine`. NOTES.md lets a pause clear that doubt. Since fixed.
- **The four listed password cases that I tried each show all of it:** one typed straight after an echoed `y`, one whose first letter is echoed, `root123` at a prompt that stalls before `root`, and `xyzzy` under a mask of `x`.
- **Ctrl-Y can reveal a password that was echoed in black on a black terminal.** After `Password: \e[30m`, `hunter` is echoed and taken back. Ctrl-Y at the next prompt shows it in the usual color, since the library doesn't know the terminal's own background.
- **A plain `|` isn't a border,** so what bug 1 describes also happens in vim's side-by-side windows, and in tmux with `pane-border-lines simple`.
- **Ctrl-Y shows the wrong command for a round trip** after Alt-Backspace or Ctrl-X Backspace, and in another tmux pane, whose bash has its own text. An Enter in that time runs something other than what's on the screen.

## 2027-01-08, of d73d24a

### What I tried
This looks where the review above didn't. All of it went through the built C library.
- 144 random editing sessions, recorded from bash, dash, Node, Python 3.11 and 3.13, gdb, sqlite3, less, cat and vim, alone and in three layouts of tmux 3.3a. Most were also replayed a byte at a time. No settled screen differed from the server's output.
- Which lines get guesses after 22 kinds of output, and through tmux's windows, zoom, popups, copy mode, prompt and detaching. I also answered tmux's questions as xterm, mintty and iTerm2 do.
- 1,440 replays of passwords at a silent prompt, most in tmux and beside a pane that prints their first letter, with reads cut at random. None was shown.
- The width of each character below U+20000, against glibc 2.36's.
- Sessions in eight threads with small stacks, handed between threads, and used after `fork`. Nothing crashed or leaked.

### Bugs
Each was also seen through `slowterm 1000` in a real terminal. Each costs guesses, and none shows a password or harms the screen. "Try a line" means: wait for longer than the patience, type `e`, wait for its echo, and type `cho hi`, which should be shown at once.

**1. One stray character or style in some output stops the guessing on all later lines.** Since fixed. README.md gives `tput rmcup` as a limit.
- Input: in bash with `PS1='$ '`, run `printf 'it\xc3\xa2\xc2\x80\xc2\x99s\n'`. That's `it’s` encoded twice, as it often is in logs. Run `clear`, and try a line. Run `seq 30` in a window of 10 rows, and try another.
- Right: both are guessed. NOTES.md says that after a sequence that isn't understood, rows may get no guesses "until the server erases them or output has scrolled past them".
- Seen: neither is, nor is any later line, until something such as `tput sgr0` happens to reset the colors. `printf '\e[4:3mx\e[4:0m\n'`, which is a curly underline that's turned off again, does the same. So do `printf '\e[38:5:1mx\e[39m\n'` and a stray `tput rmcup`.
- After `printf 'a\016b\n'`, a byte that most binary files have, a colored prompt and `tput sgr0` don't help, and vim gets no guesses either. `reset` ends it.

**2. tmux gets next to no guesses when it uses synchronized updates, as it does for iTerm2.** Since fixed.
- Input: run `tmux -T sync`, with one pane or two side by side, and try a line seven times. Plain `tmux` turns this on by itself if its version query gets iTerm2's answer, `\eP>|iTerm2 3.4.19\e\\`. I gave that answer by hand, having no iTerm2.
- Right: all seven are guessed, as they are without `-T sync`. README.md says that the library works in tmux. The marks that tmux adds, `\eP=1s\e\\` and `\eP=2s\e\\`, draw nothing. README.md's only warning is that a sequence that isn't understood costs the screen until it's printed again, and here a redraw doesn't help.
- Seen: none of the seven is guessed. With iTerm2's answer, the guessing lasted until the first scroll, split or `clear`.

**3. In tmux, one emoji stops the guessing on other lines and in other panes.**
- Input: in a new tmux of 60 by 10, `cat` a file that holds `fix 🤷‍♂️ it` (U+1F937, U+200D, U+2642, U+FE0F). Then try a line four times.
- Right: all four are guessed, as they are after 👩‍💻. README.md gives up only the line that has the joined emoji.
- Seen: the first three aren't, and the guesses only come back once the pane scrolls. It's the same when the file is printed in the pane beside mine.

**4. In vim, a line that's opened with `O` and begins with `M` gets no guesses.**
- Input: in insert mode, press Escape, wait 2 seconds, press `O`, and wait 5. Type `My dear `, wait for longer than the patience, type `f`, wait for its echo, and type `riend`.
- Right: `riend` is shown at once, as it is after `Ny dear `. I pressed no Enter on that line.
- Seen: `My dear f`, until the server answers.

**5. Right and Delete stop the guessing on a space that ends the command.**
- Input: in bash, outside tmux, type `l`, wait for its echo, type `s` and a space, and wait again. Press Left and Right, and type `-a`.
- Right: `$ ls -a` at once, as with `x` in place of the space. I typed that space, and NOTES.md only discounts spaces that pad a line on the full screen.
- Seen: `$ ls`, with the cursor still on the space, until the server answers. Delete on such a space stops the guessing too.

### For the owner to decide
I saw each of these, and each could hurt.
- **A character whose width the terminal disagrees on can garble the middle of a command, and it stays garbled.** README.md asks for Unicode 17's widths, but only warns of emoji near the right edge. tmux on Debian 12 gives `☰` one column, and the library gives it two. With that as the terminal and `PS1='☰ '`, type `echo hello`, Ctrl-A, `x` and `y`, waiting for each echo. Once all is settled the row is `☰ xy echo heloo`, though bash has `xyecho hello`. U+06DD does such harm too.
- **Ctrl-O can show a password, which README.md's Limits don't list.** It runs a command in bash, as Enter does. With `su` as the last command, press Up at 0 and Ctrl-O at 300, and type `sunshine` at 500, ahead of its prompt. The server sends `su` at 1,000, and the row shows `$ sunshine`. With Enter in place of Ctrl-O it stays hidden. Since fixed.
- **Python 3.13's prompt outside tmux got no guesses in any session, and nor did a search in less.** NOTES.md's rule about a move up, and README.md's about what can't be followed, allow that, but a user wouldn't know it from them.
