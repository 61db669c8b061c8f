// The one way that the commands print.
import system { FsError }

// Something that was printed couldn't be written, as on a full disk.
pub data Lost { reason: FsError }

// The next stage may be long. A pipe's reader shouldn't have to wait for it, a kill shouldn't lose
// what came before it, and it shouldn't begin if its report would be lost. A closed pipe isn't a
// failure here, since it ends the program with 141.
pub fn show(text: Str) {
  claim last Console.print(printed) returned _ and printed == text
  claim after Console.print(_) returned _ { Stdout.flush called }
  claim succeeds == (last Stdout.flush returned :done)

  Console.print(text)
  if Stdout.flush() is :failed(reason) { fail Lost { reason } }
}
