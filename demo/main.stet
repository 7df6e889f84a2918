// Searches a small directory for each argument, or for a few samples if there are none.

import typeahead { Directory }
import ./terminal

const samples: List<Text> = ["sfran", "fra", "ua90", "munchen", "лнд"]

fn main() {
  directory = Directory(terminal.entries)
  arguments = Env.args().map(argument => "{argument}")
  for typed in if arguments.is_empty() { samples } else { arguments } { show(directory, typed) }
}

fn show(directory: Directory, typed: Str) {
  Console.print("> {typed}")
  hits = directory.search(typed, limit: 5)
  if hits.is_empty() { Console.print("  nothing found") }
  for hit in hits {
    marked = hit.marked("[", "]")
    label = if hit.matched == hit.name { marked } else { "{hit.name} ({marked})" }
    Console.print("  {hit.kind.name.pad_end(12)} {label}")
  }
}
