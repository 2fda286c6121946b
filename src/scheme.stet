// A marking scheme that has been checked, and whose true values have been worked out.
import ./compiling { Compiled }
import ./formula { Formula }
import ./functions
import ./names
import ./number { Fault, Number }
import ./ratio { Ratio }
import ./refusal { Refusal }
import ./rounded
import ./rounding_laws
import ./syntax { Clauses, Definition, Marks }
import ./tolerance { Tolerance }

// What a name in a formula stands for: a value that's the same for everyone, or a part's position.
pub type Input = fixed(Number) | part(Size)

// `inputs` has an item for each of the formula's names.
pub data Method { formula: Formula, inputs: List<Input> }

pub data Part { name: Text, method: Method, true_value: Number, tolerance: Tolerance, marks: Marks }

pub type Scheme { pub readonly parts: List<Part> }
  // A part only uses parts that come before it.
  claim every at, part in @parts { part.method.uses_only_before(at) }

// What comes of following a method. `missing` has the position of a part that it can't do without.
pub type Working = value(Number) | missing(Size) | impossible(Fault)

pub spec fn Method.uses_only_before(self, end: Int) -> Bool {
  every input in @inputs {
    if input is :part(at) { at < end }
  }
}

pub spec fn value_of(input: Input, values: [Number?]) -> Number? {
  match input {
    :fixed(value) => value
    :part(at) => if at < values.size { values[at] } else { none }
  }
}

// The positions of the parts that it uses.
pub fn Method.used_parts(self) -> List<Size> {
  @inputs.filter_map(input => if input is :part(at) { at } else { none })
}

// Works the formula out, with `values` as the values of the parts.
pub fn Method.work_out(self, values: [Number?]) -> Working {
  // Only the lack of a part that it uses can hold a formula up.
  claim (result is :missing(_)) == any input in @inputs { value_of(input, values) is none }
  claim if result is :missing(at) {
    @inputs.has(:part(at)) and value_of(:part(at), values) is none
  }

  // Otherwise each name gets its own value.
  claim if result is not :missing(_) {
    result == @apply(@inputs.filter_map(input => value_of(input, values)))
  }

  var arguments = List<Number>()
  for done, input in @inputs {
    invariant arguments == @inputs[..done].filter_map(each => value_of(each, values))

    match input {
      :fixed(value) => arguments.push(value)
      :part(at) => arguments.push(values[at] else return :missing(at))
    }
  }

  @apply(arguments)
}

// Works the formula out, with an argument for each of its inputs.
pub fn Method.apply(self, arguments: [Number]) -> Working {
  claim if @formula.evaluate(arguments) returns value { result == :value(value) }
  claim if @formula.evaluate(arguments) fails fault { result == :impossible(fault) }

  :value(@formula.evaluate(arguments) catch fault { return :impossible(fault) })
}

// Whether an answer matches a value that the candidate's own work gives for this part.
pub fn Part.accepts_own(self, answer: Ratio, own: Number) -> Bool {
  claim result
    == (@tolerance.accepts(answer, own)
      or (@tolerance is :exact and rounded.allows(answer.value(), own, @true_value)))

  // Work that arrives at the true value gains nothing by rounding, whichever of them is exact.
  claim if own.in_full().equals(@true_value.in_full()) {
    result == @tolerance.accepts(answer, own)
  } by {
    rounding_laws.equals_round_alike(own.in_full(), @true_value.in_full(), 13)
  }

  @tolerance.accepts(answer, own)
    or (@tolerance is :exact and rounded.accepts(answer, own, @true_value))
}

pub fn Scheme.total_marks(self) -> Int { @parts.sum(part => Int(part.marks)) }

pub spec fn true_values_of(parts: [Part]) -> [Number?] { parts.map(part => some(part.true_value)) }

// Whether each true value is what the part's formula gives from the true values above it.
pub spec fn are_worked_out(parts: [Part]) -> Bool {
  every at, part in parts {
    part.method.work_out(true_values_of(parts[..at])) == :value(part.true_value)
  }
}

pub fn read(text: Str) -> Scheme {
  claim if succeeds and syntax.parse(text) returns definitions {
    compile(definitions) returns scheme and scheme == result
  }

  compile(syntax.parse(text))
}

fn compile(definitions: [Definition]) -> Scheme {
  // A scheme with an unknown name or a circular dependency is refused.
  claim if succeeds {
    names.are_all_known(definitions) and names.are_all_different(definitions)
  }

  claim if succeeds { are_worked_out(result.parts) }
  claim if succeeds { compiling.is_faithful(definitions, result.parts) }

  names.check(definitions)

  var meanings = Map<Text, Input>(), parts = List<Part>(), true_values = List<Number?>()
  meanings["pi"] = :fixed(functions.pi())
  spec var compiled = List<Compiled>()
  for done, definition in definitions {
    invariant true_values == true_values_of(parts) and are_worked_out(parts)
    invariant compiled.size == done and compiling.are_compiled(definitions, compiled, parts)
    invariant every name, input in meanings {
      compiling.stands_for(name, input, definitions, compiled)
    }

    inputs =
      definition.formula.names.map(name => meanings.get(name) else panic("names were checked"))
    method = Method { formula: definition.formula, inputs }
    check_uses(definition, method.used_parts().map(at => parts[at].name))
    value = true_value(definition, method.work_out(true_values))
    meaning: Input = if definition.kind is :given { :fixed(value) } else { :part(parts.size) }
    prove compiling.is_method_of(method, definition.formula, definitions, compiled)
    spec earlier_parts = parts
    spec next = Compiled { method, meaning }
    meanings[definition.name] = meaning
    if definition.kind is :part(clauses) {
      parts.push(make_part(definition, clauses, method, value))
      true_values.push(value)
    }

    proof compiling.one_more(definitions, compiled, next, earlier_parts, parts)
    prove every name, input in meanings {
      compiling.stands_for(name, input, definitions, compiled + [next])
    } by {
      compiling.one_more_name(name, input, definitions, compiled, next)
    }

    spec compiled = compiled + [next]
  }

  if parts.is_empty() { fail Refusal { line: 1, message: "the scheme has no parts" } }

  Scheme { parts }
}

// The `uses` lines are the examiner's statement of where credit follows through, so they have to
// list just the parts that the formula mentions.
fn check_uses(definition: Definition, mentioned: [Text]) {
  claim if succeeds and definition.kind is :given { mentioned.is_empty() }
  claim if definition.kind is :part(clauses) {
    succeeds
      == ((every part in mentioned { clauses.used.has(part) })
        and every used in clauses.used { mentioned.has(used) })
  }

  name = definition.name
  :part(clauses) = definition.kind else {
    part = mentioned.first() else return
    fail definition.refusal("{name} is a given, so it can't depend on the part {part}")
  }

  if mentioned.first_where(part => not clauses.used.has(part)) is some(part) {
    fail definition.refusal("{name} mentions the part {part}, so it needs the line `uses {part}`")
  }

  if clauses.used.first_where(used => not mentioned.has(used)) is some(used) {
    fail definition.refusal("{name} says that it uses {used}, which isn't a part in its formula")
  }
}

fn true_value(definition: Definition, working: Working) -> Number {
  match working {
    :value(value) => value
    :missing(_) => panic("every earlier part has a true value")
    :impossible(fault) => {
      fail definition.refusal("{definition.name} can't be worked out, as {fault.reason}")
    }
  }
}

fn make_part(
  definition: Definition,
  clauses: Clauses,
  take method: Method,
  take value: Number,
) -> Part {
  name = definition.name
  Part {
    name,
    method,
    true_value: value,
    tolerance: clauses.tolerance else fail definition.refusal(
      "{name} needs a tolerance, such as `exact`, `within 0.1`, `within 2%`, `to 2 dp` or `to 3 sf`"
    ),
    marks: clauses.marks else fail definition.refusal("{name} needs its marks, such as `marks 2`"),
  }
}
