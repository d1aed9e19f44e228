# Reviews

## 2027-01-08, of 4d16b45

### What I tried
All of it went through the built C library.
- 650 random editing sessions with Ctrl-U and Ctrl-Y, against a real bash 5.2, alone and in six layouts of tmux 3.3a. About half had a colored prompt, Ctrl-C, Ctrl-L, `clear`, `less` and changes of pane. No settled screen differed from the server's output.
- By hand: vim, dash, Python's prompt, a noisy pane, other `TERM`s, bracketed paste, and a password that's taken back at a silent prompt, which stayed hidden.
- 1,500 sessions of random bytes and resizes, empty input, and the longest patience in the year 9,999. Nothing crashed, and all output came back whole.
- Long pastes and repeated characters. They're only slow in a window such as 65,535 columns wide.

### Bugs
Each was also seen through `slowterm 1000` in a real terminal. None shows a password or outlasts the line.

**1. A guess crosses into the next tmux pane where the border has an arrow in it.**
- Input: in a window of 40 by 6, run tmux with `set -g pane-border-indicators arrows`, split side by side, with `one` and `two` on the right pane's first rows. In the left pane press Enter, to reach row 2. Type `a`, wait for its echo, and type the rest of the alphabet.
- Right: the guesses stop short of the border, as they do at a `│`. Rule 9 in NOTES.md says that a guess never changes anything outside my pane or puts the cursor there, and README.md called that proved.
- Seen: until the server answers, row 2 is `$ abcdefghijklmnopqrstuvwxyz←two`. The border and `two` have moved 8 columns, and the cursor is in the right pane. Borders are pushed along with `pane-border-lines number` too.

**2. In tmux, the command after a `clear` on the top row gets no guesses.**
- Input: in a new tmux with bash, type `clear` and Enter. Wait for the prompt, and for longer than the patience. Type `e`, wait for its echo, and type `cho hi`.
- Right: `cho hi` is shown at once, since the server has echoed a character on the new line. That's what happens after a `clear` on a lower row. The line has changed from `$ clear` to `$ `, so this isn't README.md's case of lines that read as they did before.
- Seen: nothing on that line is guessed, however many echoes and pauses come.

**3. Ctrl-Y loses its text after the `q` that ends a pager.**
- Input: in bash, type `ls` and Ctrl-U, and run `less` on a long file. Press `q`, wait for the prompt, and press Ctrl-U on the empty line. Type `x`, wait for its echo, and press Ctrl-Y.
- Right: `$ xls` at once. The ticket skips a Ctrl-U that took nothing, and has Ctrl-Y work after other commands. README.md's list of where there's no telling doesn't have this case.
- Seen: `$ x`, and the guessing stops. tmux's Ctrl-B `o`, there and back, has the same effect as `q`.
- Likewise, type `q`, `ls` and Ctrl-U before the prompt is back. The server shows `ls` and erases just that, but a later Ctrl-Y shows nothing.

### For the owner to decide
These gaps are known or look deliberate. I saw each of them, and each could hurt.
- **A stalled link can show a password, in a way that README.md's Limits don't list.** With a patience of 2,000, type `cd` and Enter at 0, `su` at 100, and Enter at 2,200. The server sends `cd\r\n$ ` at 2,300, I type `sunshine` ahead of its prompt, and it sends `su`. The row shows `$ sunshine`. NOTES.md lets a pause clear that doubt.
- **The four listed password cases that I tried each show all of it:** one typed straight after an echoed `y`, one whose first letter is echoed, `root123` at a prompt that stalls before `root`, and `xyzzy` under a mask of `x`.
- **Ctrl-Y can reveal a password that was echoed in black on a black terminal.** After `Password: \e[30m`, `hunter` is echoed and taken back. Ctrl-Y at the next prompt shows it in the usual color, since the library doesn't know the terminal's own background.
- **A plain `|` isn't a border,** so what bug 1 describes also happens in vim's side-by-side windows, and in tmux with `pane-border-lines simple`.
- **Ctrl-Y shows the wrong command for a round trip** after Alt-Backspace or Ctrl-X Backspace, and in another tmux pane, whose bash has its own text. An Enter in that time runs something other than what's on the screen.
