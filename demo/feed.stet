// A live feed for a peer that has fallen behind. It misses old updates, and never gets half of one.
import gather { Queue }

fn main() {
  var queue = Queue<Text>.new(), missed = 0
  for price in 101..=106 {
    queue.add_copy("price {price};")
    queue.finish()
    missed += queue.shed(30)

    // The peer takes 4 bytes of the first update, and then stalls.
    queue.write(16, _ => if price == 101 { 4 } else { 0 })
  }

  rest = queue.slices(16, slices => concat(slices).utf8_lossy())
  Console.print("missed {missed}, and still to send: {rest}")
}
