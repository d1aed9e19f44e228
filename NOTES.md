# Notes

## Open questions
- **Is an echo proof enough that no password is being typed?** The spec takes it to be, but the bytes can't always show it. If a password is typed so early that the server echoes its start, the rest is guessed until the prompt arrives. The same goes for a prompt that stalls after its first word, and goes on with just the letters that were typed meanwhile, and for a mask that's a letter which the password begins with. Closing these gaps would take the server's terminal mode, which the client doesn't have.
- **How far should commands that were typed ahead be doubted?** If a password is typed before such a command has been echoed, and begins just as that echo does, the rest of it can still be shown in three cases: the command came from Up or Tab, the echo stops between two corrections, or the link was silent for longer than the patience. Ignoring every echo while any key is in doubt would close the first two, but a fast typist would then get no guesses.
- **What if the server's own text is underlined?** Guesses there look like real characters, which defeats rule 6. They're still shown.
- **May guessing start later than the first echo?** The library takes it that it may, and ignores an echo that something else could explain (below).
- **Should full-screen programs get guesses?** The spec models only the current line, so they get none. That includes a shell inside a remote tmux.
- **What if the window is narrowed through a guess?** The terminal may wrap the guess onto another row before the client hears of it. Withdrawing it can then leave that line wrong until the server redraws it, which breaks rule 2.

## Rules that must always hold
1. My password stays off the screen: after Enter, nothing I type is shown until the server has echoed a character on the new line.
2. Once all guesses are settled, my terminal shows exactly what the server's output alone would have shown.
3. The keys that I send are never changed.
4. Every byte from the server reaches my terminal at once, unchanged and in order.
5. A wrong guess doesn't stay: when the server does something else, or doesn't answer in time, guesses are withdrawn and guessing stops.
6. I can tell a guessed character from a real one, because it's underlined.
7. Nothing that the server sends or that I type crashes my client.

## Other rules
- A new session waits for an echo, as does one whose guessing has stopped for any reason.
- An echo counts only if it has a letter or a digit, was typed after its line appeared, and doesn't also match earlier keys that may be unanswered, either as typed or with their corrections made. A pause in both typing and output that's longer than the patience clears that doubt.
- When an echo counts, the characters that were typed straight after it are shown too.
- Ctrl-H, Ctrl-B and Ctrl-F are guessed as Backspace, Left and Right. Any other special key, such as Tab, Up, Home or Ctrl-W, stops the guessing. Earlier guesses still stand.
- So does a wide or combining character, a key that would wrap the row, and the 257th unanswered key.
- Backspace and Left are guessed only back to the echo that started the guessing, since what's before it may be the prompt.
- Text that a guess shifts keeps its own style.
- A change of color, or a change after the cursor such as a shell's suggestion, isn't a surprise. The second is one while a Delete is unanswered.
- After a resize, a move up or a sequence that isn't understood, rows may get no guesses until the server erases them or output has scrolled past them.
- A few thousand of the latest unanswered keys, passwords among them, are kept in memory until the next echo that counts. They aren't wiped.
