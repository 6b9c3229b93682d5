#!/bin/sh
# A buffer whose bytes could change while it's queued has to be refused when it's compiled.
mkdir -p tmp
cat > tmp/misuse.stet <<'END'
import gather { Buffer, Options, Queue }

port Pool {
  filled() readonly -> Size
}

type Filling { filled: Size }

Filling is Pool {
  fn filled(self) -> Size { @filled }
}

type Page { bytes: Text }

Page is Buffer {
  fn contents(self) -> [u8] { @bytes.bytes[..Pool.filled()] }
}

fn main() {
  var queue = Queue<Page>.new(Options { copy_below: 1 })
  with Pool = Filling { filled: 4 } { queue.add(Page { bytes: "BODYsecret" }) }
  queue.add_copy("<end>")
  queue.finish()
  with Pool = Filling { filled: 10 } { queue.slices(9, slices => Console.print(concat(slices).utf8_lossy())) }
}
END

said=$(stet run tmp/misuse.stet 2>&1)
rm tmp/misuse.stet
case "$said" in
  *'effect-not-allowed: This uses `Pool.filled`'*) ;;
  *) echo "expected the buffer to be refused, but got: $said"; exit 1 ;;
esac
