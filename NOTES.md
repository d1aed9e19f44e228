# Notes

## Open questions
- **Is an echo proof enough that no password is being typed?** The spec takes it to be, but the bytes can't always show it. Closing these gaps would take the server's terminal mode, which the client doesn't have. Never showing keys that were typed before the echo would narrow most of them, and delay each line's first guesses by a round trip. A password can be shown if:
  - it's typed so early that the server echoes its start, or straight after an echoed answer that needs no Enter, such as `y`
  - its prompt stalls, and then goes on with just the password's first letter or letters
  - its mask is a letter or a digit that it begins with
  - it needs no Enter, and the next thing that's typed begins as it does, with no pause or output between them. Output doesn't help if the line had an earlier echo, and the password followed a key such as Ctrl-U.
- **How far should commands from Up or Tab be doubted?** If one is entered ahead of its prompt, and a password that begins as it does is typed before its echo, the rest can be shown in two cases: the link was silent for longer than the patience, or the line had text on it, which passed for the prompt. Ignoring every echo from any such command until a pause would close the second, but would often cost the next command its guesses.
- **What if the server's own text is underlined?** Guesses there look like real characters, which defeats rule 6. They're still shown.
- **May guessing start later than the first echo?** The library takes it that it may, and ignores an echo that something else could explain (below).
- **Should full-screen programs get guesses?** The spec models only the current line, so they get none. That includes a shell inside a remote tmux.
- **What should a resize do if the new edge falls before the end of a guess?** The terminal cuts the row short or wraps it again before the client hears of it. Widening can do that too, on a line that had wrapped. Withdrawing the guess can then leave some of it, or erase real text, until the server redraws the line, which breaks rule 2. The two kinds of terminal need different bytes, so to mend it the client would have to say which it has.
- **Is an emoji in the prompt worth a wrong line?** Terminals give joined emoji, such as 👩‍💻, different widths, so a line with one gets no guesses. Other emoji are taken to have xterm's widths. In a terminal that differs, guesses near the right edge can break rule 2. The alternative is no guesses on those lines either.

## Rules that must always hold
1. My password stays off the screen: after Enter, nothing I type is shown until the server has echoed a character on the new line.
2. Once all guesses are settled, my terminal shows exactly what the server's output alone would have shown.
3. The keys that I send are never changed.
4. Every byte from the server reaches my terminal at once, unchanged and in order.
5. A wrong guess doesn't stay: when the server does something else, or doesn't answer in time, guesses are withdrawn and guessing stops.
6. I can tell a guessed character from a real one, because it's underlined.
7. Nothing that the server sends or that I type crashes my client, and nor does any patience that I pass.
8. A key that the server has answered as predicted never expires, and never makes a later guess vanish.

## Other rules
- A new session waits for an echo, as does one whose guessing has stopped for any reason.
- An echo counts only if it has a letter or a digit that's newly printed and not concealed, was typed after its line appeared, and doesn't also match earlier keys that may be unanswered, as typed or at any stage of their correction. A pause in both typing and output that's longer than the patience clears that doubt, unless those keys have more than one Enter among them.
- After a command with a key such as Up or Tab in it is entered before its prompt has begun, no echo counts until such a pause.
- If a line gains anything but answers to keys, or has at most one word before its first echo, the keys that are still unanswered are never shown.
- When an echo counts, the characters that were typed straight after it are shown too.
- Ctrl-H, Ctrl-B and Ctrl-F are guessed as Backspace, Left and Right. Any other special key, such as Tab, Up, Home or Ctrl-W, stops the guessing. Earlier guesses still stand.
- So does a wide or combining character, a key that would wrap the row, and the 257th unanswered key.
- Backspace and Left are guessed only back to the echo that started the guessing, since what's before it may be the prompt.
- Text that a guess shifts keeps its own style.
- When output takes the line through what each key predicted, in order, those keys are answered, whether it comes in one read or several. Keys that get no answer expire, even if they cancel out.
- Keys whose answers might have been a redraw still cast doubt on the next echo, as unanswered ones do.
- A change of color, or a change after the cursor such as a shell's suggestion, isn't a surprise. The second is one while a Delete is unanswered.
- After a resize, a move up or a sequence that isn't understood, rows may get no guesses until the server erases them or output has scrolled past them.
- A few thousand of the latest unanswered keys, passwords among them, are kept in memory until the next echo that counts. They aren't wiped.
