// Draws a yard from nothing in the built program, moves a group, and finds it there the next time.
// A pen's name and limit are kept too.
import ./driver

fn main() {
  driver.run([
    ("", "Fence a pen"),
    // A box with a fence across it, and a gate in that.
    ("fLL\rJ\rHH\rK\r\rLfJ\r\r", "at 28,28 ft"),
    ("kxkkk\rg", "12 ft long"),
    ("\rhhhc25\r", "A: 25 head at 16,12"),
    ("mL\r", "Gate 1: swing open"),
    ("\r", "Moved group A, all 25 head."),
  ])
  driver.run([("", "A: 25 head at 36,12"), ("lljnquiet\r24\r", "quiet")])
  driver.run([("", "quiet"), ("\tm/quiet\r", "Pen quiet holds only 24 head.")])
}
