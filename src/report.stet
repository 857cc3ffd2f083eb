// The parts that `sweep`'s and `tune`'s reports share: the heading, and how a table is laid out.
import unicode
import ./bench { Bench }
import ./degrees { short_text }
import ./faults { Fault }

fn fault_text(fault: Fault) -> Text {
  "{fault.shape.name} of {short_text(fault.size)} °C, samples {fault.onset} to {fault.end - 1}"
}

// The heading of a report. `own_option` is the one that the command adds to the bench's.
pub fn heading_text(bench: Bench, own_option: Str) -> Text {
  recipe = bench.recipe
  var text = "Seed {recipe.seed}: {bench.trace_count.with_noun("trace", "traces")} of "
  text += "{recipe.sample_count().with_noun("sample", "samples")}, {recipe.interval} s apart\n"
  text += "Weather {short_text(recipe.weather)} °C, wander {short_text(recipe.wander)} °C, "
  text += "jitter {short_text(recipe.jitter)} °C, {own_option}\n"
  for index, fault in bench.faults { text += "Fault {index + 1}: {fault_text(fault)}\n" }
  text
}

pub fn table_text(header: List<Text>, rows: List<List<Text>>) -> Text {
  var lines: List<List<Text>> = [header]
  unicode.format_table(lines + rows, List.filled(header.size, unicode.Align.right))
}
