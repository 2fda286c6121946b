// What it means for a scheme to say what its definitions do. Only claims use this.
import ./formula { Formula }
import ./functions
import ./number { Number }
import ./scheme { Input, Method, Part }
import ./syntax { Definition }

// What became of a definition: its method, and what its name stands for in later formulas.
pub data Compiled { method: Method, meaning: Input }

// Whether these are just the parts that were defined, in order, and every name in a formula stands
// for the given or the part that has that name.
pub spec fn is_faithful(definitions: [Definition], parts: [Part]) -> Bool {
  any compiled: List<Compiled> {
    compiled.size == definitions.size and are_compiled(definitions, compiled, parts)
  }
}

// The same, for as many definitions as have been `compiled`.
pub spec fn are_compiled(definitions: [Definition], compiled: [Compiled], parts: [Part]) -> Bool {
  compiled.size <= definitions.size
    and parts.size == parts_above(definitions, compiled.size)
    and every at, each in compiled {
      is_method_of(each.method, definitions[at].formula, definitions, compiled[..at])
        and has_meaning(definitions[at], each, parts_above(definitions, at), parts)
    }
}

pub spec fn parts_above(definitions: [Definition], end: Int) -> Int {
  claim result >= 0

  if end <= 0 or end > definitions.size { return 0 }
  parts_above(definitions, end - 1) + if definitions[end - 1].kind is :part(_) { 1 } else { 0 }
}

pub spec fn is_method_of(
  method: Method,
  formula: Formula,
  definitions: [Definition],
  above: [Compiled],
) -> Bool {
  opaque

  method.formula == formula
    and method.inputs.size == formula.names.size
    and every at, name in formula.names { stands_for(name, method.inputs[at], definitions, above) }
}

// A name stands for the definition above that has it. If there's none, it's the built-in pi.
pub spec fn stands_for(
  name: Str,
  input: Input,
  definitions: [Definition],
  above: [Compiled],
) -> Bool {
  above.size <= definitions.size
    and if every at in 0..above.size { definitions[at].name != name } {
      name == "pi" and input == :fixed(functions.pi())
    } else {
      any at, each in above { definitions[at].name == name and input == each.meaning }
    }
}

// A given stands for its formula's value. A part stands for the one at `position`, which has the
// name, the formula, the tolerance and the marks that were written.
pub spec fn has_meaning(
  definition: Definition,
  compiled: Compiled,
  position: Int,
  parts: [Part],
) -> Bool {
  match definition.kind {
    :given => compiled.meaning is :fixed(value) and is_constant(compiled.method, value)
    :part(clauses) => compiled.meaning is :part(at)
      and at == position
      and at < parts.size
      and parts[at].name == definition.name
      and parts[at].method == compiled.method
      and clauses.tolerance == parts[at].tolerance
      and clauses.marks == parts[at].marks
  }
}

pub spec fn is_constant(method: Method, value: Number) -> Bool {
  method.inputs.all(input => input is :fixed(_))
    and method.apply(method.inputs.filter_map(input => scheme.value_of(input, []))) == :value(value)
}

pub proof fn one_more(
  definitions: [Definition],
  above: [Compiled],
  next: Compiled,
  earlier_parts: [Part],
  parts: [Part],
) {
  require above.size < definitions.size, are_compiled(definitions, above, earlier_parts)
  require earlier_parts.is_prefix_of(parts), parts.size == parts_above(definitions, above.size + 1)
  require is_method_of(next.method, definitions[above.size].formula, definitions, above)
  require has_meaning(definitions[above.size], next, earlier_parts.size, parts)

  claim are_compiled(definitions, above + [next], parts)
}

pub proof fn one_more_name(
  name: Str,
  input: Input,
  definitions: [Definition],
  above: [Compiled],
  next: Compiled,
) {
  require above.size < definitions.size
  require if name == definitions[above.size].name {
    input == next.meaning
  } else {
    stands_for(name, input, definitions, above)
  }

  claim stands_for(name, input, definitions, above + [next])
}
