// Prints numbered pieces of output in order, though they may be finished in any.
import io
import ./output { Output }

pub type Printer { next: Size = 0, waiting: Map<Size, Output> = Map() }

pub fn Printer.new() -> Printer { Printer {} }

pub fn Printer.add(edit self, number: Size, take out: Output) {
  @waiting[number] = out
  while @waiting.swap_remove(@next) is some(ready) {
    for block in ready.into_blocks() { io.write_stdout(block) }
    @next += 1
  }
}

// Output that's still waiting at the end would be lost without a sign.
pub fn Printer.finish(self, count: Size) {
  if @next != count or not @waiting.is_empty() {
    panic("every piece of output should be printed once")
  }
}
