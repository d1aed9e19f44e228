// Shows keystrokes at once on a slow remote session, and confirms or withdraws them as the server's
// output arrives.
