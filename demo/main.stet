// Searches a small directory for each argument, or for a few samples if there are none. It forgives
// a slip.

import typeahead { Directory, Span }
import ./terminal

const samples: List<Text> = ["sfran", "fra", "ua90", "munchen", "лнд", "frankfrut"]

fn main() {
  directory = Directory(terminal.entries)
  arguments = Env.args().map(argument => "{argument}")
  for typed in if arguments.is_empty() { samples } else { arguments } { show(directory, typed) }
}

fn show(directory: Directory, typed: Str) {
  Console.print("> {typed}")
  hits = directory.search(typed, limit: 5, forgive_slip: true)
  if hits.is_empty() { Console.print("  nothing found") }
  for hit in hits {
    marked = hit.marked("[", "]")
    var label = if hit.matched == hit.name { marked } else { "{hit.name} ({marked})" }
    if hit.left_out is some(span) { label.add(", reading {struck_through(typed, span)}") }
    Console.print("  {hit.kind.name.pad_end(12)} {label}")
  }
}

fn struck_through(typed: Str, span: Span) -> Text {
  "{typed[..span.start]}~{typed[span.start..span.end]}~{typed[span.end..]}"
}
