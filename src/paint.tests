import ./emulator { Emulator }
import ./guess { Edit }
import ./screen { Screen }

test "a guess is drawn underlined, and undoing it leaves no trace" {
  (effect, expected) = each(
    (Edit.insert(['x']), "$ aX|bc"),
    (Edit.erase(1), "$ |bc"),
    (Edit.delete, "$ a|c"),
    (Edit.left, "$ |abc"),
    (Edit.right, "$ ab|c"),
  )
  output = "$ a^[1;31mb^[44mc^[2D{each("", "^[0;32m", "\u{8}a")}".replace("^", "\u{1b}")
  var screen = Screen(10, 2), terminal = Emulator(10, 2)
  screen.feed(output, _ => {})
  terminal.write(output)
  untouched = terminal

  canvas = screen.canvas() else panic("the line is known")
  overlay = Overlay {
    canvas,
    guess: canvas.line.after(effect, canvas.pen, 2) else panic("it fits"),
  }

  terminal.write(overlay.draw())
  expect terminal.line() == expected
  terminal.write(overlay.undo())
  expect terminal == untouched
}
