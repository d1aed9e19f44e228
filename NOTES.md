# Notes

## Rules that must always hold
README.md gives their limits.

1. My password stays off the screen: after Enter or Ctrl-O, nothing I type is shown until the server has echoed a character on the new line. Nor does Ctrl-Y ever show text that hasn't been on the screen.
2. Once all guesses are settled, my terminal shows exactly what the server's output alone would have shown, in the same colors and styles.
3. The keys that I send are never changed.
4. Every byte from the server reaches my terminal at once, unchanged and in order.
5. A wrong guess doesn't stay: when the server does something else, or doesn't answer in time, guesses are withdrawn and guessing stops.
6. Every guessed character is underlined.
7. Nothing that the server sends or that I type crashes my client, and nor does any patience that I pass.
8. A key that the server has answered as predicted never expires, and never makes a later guess vanish.
9. A guess never changes anything outside the pane that I'm typing in, and never puts the cursor there, even where the border has an arrow in it.
10. All that Ctrl-Y puts back is underlined until the server confirms it.
11. If the server doesn't answer a Ctrl-U in time, the text that it removed comes back exactly as it was.

## When guessing starts
- A new session waits for an echo, as does one whose guessing has stopped for any reason.
- An echo counts only if it has a letter or a digit that's newly printed and not concealed, was typed after its line appeared, and isn't in doubt.
- An echo is in doubt if it also matches earlier keys that may be unanswered, as typed or at any stage of their correction. Those include keys whose answers might have been a redraw, and the text of a Ctrl-Y, as if I'd typed it.
- Every echo is in doubt once a command has been entered before its prompt began, if it had a key such as Up or Tab in it, or a Ctrl-Y that wasn't guessed.
- A pause in both typing and output that's longer than the patience clears both doubts, but neither while the server is still on the line that my last Enter ended. If the earlier keys have more than one Enter among them, an echo that matches them stays in doubt.
- When an echo counts, the characters that were typed straight after it are shown too. They're never shown if the line has gained anything but answers to keys, or had at most one word before its first echo.

## Keys and their answers
- Ctrl-H is guessed as Backspace. Outside the full screen, Ctrl-B and Ctrl-F are guessed as Left and Right.
- The guessing stops at any other special key, such as Tab, Up, Home or Ctrl-W, and at a wide or combining character, a key that would wrap the row, and the 257th unanswered key. Earlier guesses still stand.
- Backspace, Left and Ctrl-U are guessed only back to the echo that started the guessing, since what's before it may be the prompt. A Ctrl-U with nothing to remove stops the guessing.
- Text that a guess shifts keeps its own style.
- When output takes the line through what each key predicted, in order, those keys are answered, whether it comes in one read or several. Keys that get no answer expire, even if they cancel out.
- A change of color, or a change after the cursor such as a shell's suggestion, isn't a surprise. The second is one while a Delete is unanswered.
- A few thousand of the latest unanswered keys, passwords among them, are kept in memory until the next echo that counts. Up to 1,024 characters of the line that I'm typing are kept until Enter or a special key. Neither is wiped.

## Ctrl-U and Ctrl-Y
- Each counts as one key, and is guessed, answered, withdrawn and expired as the others are. If only the start of Ctrl-Y's text has come, that's confirmed, and the rest keeps its deadline.
- Ctrl-Y inserts what the latest Ctrl-U took back, skipping any that took nothing. It can be repeated, and works on later lines.
- Ctrl-Y shows nothing and stops the guessing if it has no text, if the whole text wouldn't fit on my line, or if Ctrl-W or Ctrl-K was pressed since that Ctrl-U.

## Output that terminals treat differently
- After a resize, a sequence that isn't understood or a move up outside the full screen, rows may get no guesses until the server erases them or output has scrolled past them.
- A curly underline, an overline or a color that's written with colons is turned off by its own code, as it is by a reset. But `4:0` can't be relied on to end a plain underline, since some terminals ignore it.
- The byte 0x0E stops the guessing only while another character set may have been chosen for it. Restoring the cursor may bring back any that was chosen since the terminal was reset.
- A character from U+0080 to U+009F, as in text that's encoded twice, costs guesses at most until the screen is cleared or has scrolled past it. Scrolling alone needn't be enough if it may begin a string, as in `”` or `ß`, and neither need be if it may begin a sequence. On the full screen, if it may have moved the cursor or its line may have wrapped, the program has to place the cursor again too.

## On the full screen
- My line is the part of the cursor's row between the nearest vertical borders (`│`, `┃`, `║` or a junction of one) or edges of the window. Every rule about a line applies to that part, and a border acts as the window's edge does. A corner is text.
- `←` or `→` is a border if one of those is straight above or below it, and is otherwise text, even next to another arrow. It's also taken for one where there's no telling: if a cell above or below may hold anything, or its own style is unknown, or it has a combining mark.
- A read that changes something elsewhere and returns the cursor to my line is no surprise. It answers no key, is no echo, and puts off no deadline. A read that ends with the cursor away from my line withdraws the guesses and stops the guessing, as does entering or leaving the full screen.
- At the bottom of a pane, the new line after Enter is on the same row, once the pane has scrolled or been repainted. A trip to the status line and back doesn't make a new line, even if Enter is pressed during it. Nor does another pane scrolling, or text that wraps in my pane.
- After a resize, guessing can start again once the program has redrawn its screen.
- Nothing is guessed while a side margin runs through my line, or in a window with more than 1,000 columns or rows.
- A blank that the cursor has passed on my line counts as a space in the text, since vim doesn't print those. Spaces that pad my line to its end don't count as text.
