// Callers copy README.md's examples, so those that can go wrong have to be the code that's tested.
const readme: Str = embed "../README.md"
const connection: Str = embed "../demo/connection.stet"
const resend: Str = embed "../demo/resend.stet"

fn check_example(name: Str, demo: Str) {
  block = readme.split_text("```").first_where(text => text.contains("fn {name}"))
  example = block?.strip_prefix("stet\n") else panic("README.md has no example of {name}")
  is_same = demo.contains(example.replace("import local/", "import "))
  if not is_same { panic("README.md's {name} isn't the one in demo/") }
}

fn main() {
  check_example("hang_up", connection)
  check_example("resend", resend)
}
