// The one way that the commands print.

// The next stage may be long. A pipe's reader shouldn't have to wait for it, and a kill shouldn't
// lose what came before it.
pub fn show(text: Str) {
  claim last Console.print(printed) returned _ and printed == text
  claim after Console.print(_) returned _ { Stdout.flush called }

  Console.print(text)
  _ = Stdout.flush()  // Lost output sets the exit code by itself.
}
