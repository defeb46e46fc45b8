// Has the built program write a plan beside a yard that's outside its working folder. Only a real
// run is held to the limits in package.stet, or can hang on a named pipe.
import file_details
import io
import ./driver

const expected = """
  Move A, 25 head, from 16,12 to 36,12
  No side alley is left open.
  Hold them back, and set:
  Gate 1: swing open
  Once they're all in:
  Gate 1: latch south at 28,24

  """

fn main() {
  io.make_folders("office")
  io.make_folders("lots")
  driver.run(
    [
      ("", "Fence a pen"),
      ("fLL\rJ\rHH\rK\r\rLfJ\r\rkxkkk\rg\rhhhc25\r", "A: 25 head at 16,12"),
      ("mL\rw", "Wrote the plan to east.2027.txt."),
    ],
    file: "../lots/east.2027.json",
    folder: "office",
  )

  plan = io.read_text("lots/east.2027.txt")
  if plan != expected { panic("the written plan is {plan}") }

  io.copy_file("lots/east.2027.json", "yard.json")
  file_details.make_pipe("yard.txt", 0o600)
  driver.run([("", "A: 25 head"), ("\tmL\rw", "Can't write the plan: "), ("\r", "Moved group A")])
}
