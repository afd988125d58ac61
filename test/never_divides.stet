// Builds a program that fills and blends runs, and looks for a division in all the machine code
// that those can reach, in the copy for each kind of processor.

import exec
import io

// What one function's machine code does.
data Routine { divisions: List<Text> = [], callees: Set<Text> = Set() }

// Reads objdump's listing, where a function starts with `ADDRESS <NAME>:`.
fn routines_in(listing: Str) -> Map<Text, Routine> {
  var routines = Map<Text, Routine>()
  for block in listing.split_text("\n\n") {
    [heading, ..] = block.lines() else continue
    title = heading.strip_suffix(">:") else continue
    name = title.cut('<').1 else continue
    routines[name] = routine_of(name, block)
  }

  routines
}

// A line is `ADDRESS:<tab>INSTRUCTION`, and ends with `ADDRESS <NAME+OFFSET>` if it refers to one.
fn routine_of(name: Str, block: Str) -> Routine {
  var routine = Routine {}, code_end = Int.max_value()
  for line in block.lines() {
    (label, rest) = line.cut(':')
    address = label.trim().parse_digits(16) else continue
    if address >= code_end { break }

    (instruction, reference) = (rest else "").cut('<')
    if instruction.contains("div") { routine.divisions.push(line.trim().replace("\t", " ")) }
    symbol = reference?.strip_suffix(">") else continue
    target = symbol.cut_text("+0x").0
    if target != name {
      routine.callees.add(target)
    } else if instruction.cut('#').1?.trim().parse_digits(16) is some(data) {
      // Its own tables follow its code, and objdump would read them as instructions.
      code_end = min(code_end, data)
    }
  }

  routine
}

// The functions that start with a prefix, and all that they call, short of stopping the program.
fn reached_from(prefix: Str, routines: Map<Text, Routine>) -> List<Text> {
  var reached = routines.keys().filter(name => name.starts_with(prefix)), done = 0
  while done < reached.size {
    for callee in routines[reached[done]].callees {
      stops = callee == "runtime.panic" or callee == "runtime.stack_overflow"
      if routines.has(callee) and not stops { reached.push_unique(callee) }
    }

    done += 1
  }

  reached
}

fn divisions_in(names: [Text], routines: Map<Text, Routine>) -> List<Text> {
  names.flat_map(name => routines[name].divisions.map(line => "{name}: {line}"))
}

// If painting doesn't seem to reach each of these, the listing has been misread.
const painters: List<Text> = [
  "span.Plan.paint",
  "linear.paint_vertical",
  "linear.Slant.paint",
  "strip.Strip.paint",
  "stripes.Stripes.paint",
  "short.paint",
  "block.paint",
  "blend.cover",
  "batch.Batch.measure",
  "batch.Batch.blend_smooth",
  "batch.Batch.blend_judged",
  "band.is_dithered_by_search",
  "packed.read_by",
  "packed.write_by",
]

fn main() -> u8 {
  _ = exec.output("stet build tests/probe/fills.stet -o tmp/fills")
  listing = exec.output("objdump --disassemble --no-show-raw-insn tmp/fills") catch e {
    if e.result.status is not :not_runnable { fail e }
    return skip("objdump isn't installed")
  }

  if not listing.contains("file format elf64-x86-64") { return skip("it only reads x86-64") }

  routines = routines_in(listing)
  filling = reached_from("fills.fill_each_type#", routines)
  for painter in painters {
    if not filling.any(name => name.starts_with("{painter}#")) {
      Log.line("found no way from a fill or a blend to {painter}")
      return 1
    }
  }

  if divisions_in(reached_from("main#", routines), routines).is_empty() {
    Log.line("found no division even in preparing, which has some")
    return 1
  }

  divisions = divisions_in(filling, routines)
  for division in divisions { Log.line("a fill or a blend can divide, in {division}") }
  u8(not divisions.is_empty())
}

fn skip(reason: Str) -> u8 {
  Log.line("skipped, since {reason}")
  if Env.get("SKIP_FILE") is some(file) { io.save("{file}", reason) }
  0
}
