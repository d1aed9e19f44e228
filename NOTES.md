# Notes

## Open questions
- Should scrolling alone bring the guessing back after `”` or `ß` that's encoded twice, as it does after `’`? It doesn't now. Some terminals take U+009D or U+009F to begin a string, and hide all output until the next escape sequence, so a guess would break rule 2 there. `clear` does bring it back.

## Rules that must always hold
README.md gives their limits.

1. My password stays off the screen: after Enter or Ctrl-O, nothing I type is shown until the server has echoed a character on the new line. Nor does Ctrl-Y ever show text that hasn't been on the screen.
2. Once all guesses are settled, my terminal shows exactly what the server's output alone would have shown, in the same colors and styles.
3. The keys that I send are never changed.
4. Every byte from the server reaches my terminal at once, unchanged and in order.
5. A wrong guess doesn't stay: when the server does something else, or doesn't answer in time, guesses are withdrawn and guessing stops.
6. Every guessed character is underlined.
7. Nothing that the server sends or that I type crashes my client, and nor does any patience that I pass.
8. A key that the server has answered as predicted never expires, and never makes a later guess vanish.
9. A guess never changes anything outside the pane that I'm typing in, and never puts the cursor there, even where the border has an arrow in it.
10. All that Ctrl-Y puts back is underlined until the server confirms it.
11. If the server doesn't answer a Ctrl-U in time, the text that it removed comes back exactly as it was.

## Other rules
- Ctrl-O counts as Enter in every rule, on the full screen too.
- A new session waits for an echo, as does one whose guessing has stopped for any reason.
- An echo counts only if it has a letter or a digit that's newly printed and not concealed, was typed after its line appeared, and doesn't also match earlier keys that may be unanswered, as typed or at any stage of their correction. A pause in both typing and output that's longer than the patience clears that doubt, unless those keys have more than one Enter among them.
- A pause clears no doubt while the server is still on the line that my last Enter ended.
- After a command with a key such as Up or Tab in it is entered before its prompt has begun, no echo counts until a pause clears that doubt.
- If a line gains anything but answers to keys, or has at most one word before its first echo, the keys that are still unanswered are never shown.
- When an echo counts, the characters that were typed straight after it are shown too.
- Ctrl-H is guessed as Backspace. Outside the full screen, Ctrl-B and Ctrl-F are guessed as Left and Right. Any other special key, such as Tab, Up, Home or Ctrl-W, stops the guessing. Earlier guesses still stand.
- So does a wide or combining character, a key that would wrap the row, and the 257th unanswered key.
- Backspace and Left are guessed only back to the echo that started the guessing, since what's before it may be the prompt.
- Text that a guess shifts keeps its own style.
- When output takes the line through what each key predicted, in order, those keys are answered, whether it comes in one read or several. Keys that get no answer expire, even if they cancel out.
- Keys whose answers might have been a redraw still cast doubt on the next echo, as unanswered ones do.
- A change of color, or a change after the cursor such as a shell's suggestion, isn't a surprise. The second is one while a Delete is unanswered.
- The marks around a synchronized update, `ESC P = 1 s ESC \` and `ESC P = 2 s ESC \`, cost no guesses.
- After a resize, a sequence that isn't understood or a move up outside the full screen, rows may get no guesses until the server erases them or output has scrolled past them.
- Nothing is guessed while a curly underline, an overline or a color that's written with colons is on. Its own code turns it off, as a reset does. But `4:0` can't be relied on to end a plain underline, since some terminals ignore it.
- The byte 0x0E stops the guessing only while another character set may have been chosen for it. Restoring the cursor may bring back any that was chosen since the terminal was reset.
- A character from U+0080 to U+009F, as in text that's encoded twice, costs guesses at most until the screen is cleared or has scrolled past it, unless it may begin a sequence or a string. On the full screen, if it may have moved the cursor or its line may have wrapped, the program has to place the cursor again too.
- A few thousand of the latest unanswered keys, passwords among them, are kept in memory until the next echo that counts. Up to 1,024 characters of the line that I'm typing are kept until Enter or a special key. Neither is wiped.

## Ctrl-U and Ctrl-Y
- Each counts as one key, and is guessed, answered, withdrawn and expired as the others are.
- If only the start of Ctrl-Y's text has come, that's confirmed, and the rest keeps its deadline.
- Ctrl-U removes the text before the cursor, as far back as Backspace would be guessed. With nothing to remove, it stops the guessing.
- Ctrl-Y inserts what the latest Ctrl-U took back, skipping any that took nothing. It can be repeated, and works on later lines.
- If that Ctrl-U wasn't guessed, or its guess was withdrawn, Ctrl-Y brings back what I'd typed only once the server has shown all of it and then erased just that. Otherwise it may be a password.
- Ctrl-Y shows nothing and stops the guessing if it has no text, if the whole text wouldn't fit on my line, if Ctrl-W or Ctrl-K was pressed since that Ctrl-U, or if there's no telling what was taken back.
- Alt-D and Alt-Backspace leave Ctrl-Y's text alone.
- The text of a Ctrl-Y that may be unanswered casts doubt on an echo, as if I'd typed it. A Ctrl-Y that isn't guessed also casts the doubt that Up does.

## On the full screen
- My line is the part of the cursor's row between the nearest vertical borders (`│`, `┃`, `║` or a junction of one) or edges of the window. Every rule about a line applies to that part, and a border acts as the window's edge does. A plain `|` is text, and so are digits and corners.
- `←` or `→` is a border if one of those is straight above or below it, and is otherwise text, even next to another arrow. It's also taken for one where there's no telling: if a cell above or below may hold anything, or its own style is unknown, or it has a combining mark.
- A read that changes something elsewhere and returns the cursor to my line is no surprise. It answers no key, is no echo, and puts off no deadline. A read that ends with the cursor away from my line withdraws the guesses and stops the guessing.
- At the bottom of a pane, the new line after Enter is on the same row, once the pane has scrolled or been repainted. A trip to the status line and back doesn't make a new line, even if Enter is pressed during it. Nor does another pane scrolling, or text that wraps in my pane.
- Entering or leaving the full screen withdraws the guesses, and guessing waits for a new echo. After a resize, it can start again once the program has redrawn its screen.
- A terminal that's sent side margins is taken to obey them. Nothing is guessed while one runs through my line.
- A blank that the cursor has passed on my line counts as a space in the text, since vim doesn't print those. Spaces that pad my line to its end don't count as text.
- A window with more than 1,000 columns or rows gets no guesses.
