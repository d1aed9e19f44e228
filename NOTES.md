# Notes

## Open questions
- **What counts as an echo?** A prompt that happens to print the letter just typed looks like one, and so does the `*` of a masked prompt. The library takes the careful reading, and may start guessing a few keys later than the spec allows.
- **Should full-screen programs get guesses?** The spec models only the current line, so they get none. That includes a shell inside a remote tmux.

## Rules that must always hold
1. My password stays off the screen: after Enter, nothing I type is shown until the server has echoed a character on the new line.
2. Once all guesses are settled, my terminal shows exactly what the server's output alone would have shown.
3. The keys that I send are never changed.
4. Every byte from the server reaches my terminal at once, unchanged and in order.
5. A wrong guess doesn't stay: when the server does something else, or doesn't answer in time, guesses are withdrawn and guessing stops.
6. I can tell a guessed character from a real one, because it's underlined.
7. Nothing that the server sends or that I type crashes my client.
