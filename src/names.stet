// Checks that every name in a scheme stands for one thing, which is defined above its use.
import graph
import ./refusal { Refusal }
import ./syntax { Definition }

// Each definition's position in the scheme, by its name.
type Positions = Map<Text, Int>

// A scheme can have its own pi, as in "take pi as 3.14". That then replaces the built-in one.
pub spec fn is_known(definitions: [Definition], user: Int, name: Str) -> Bool {
  (any at, definition in definitions { at < user and definition.name == name })
    or (name == "pi" and every definition in definitions { definition.name != name })
}

// Every formula mentions only what's above it, so none depends on itself by any route.
pub spec fn are_all_known(definitions: [Definition]) -> Bool {
  every user, definition in definitions {
    every name in definition.formula.names { is_known(definitions, user, name) }
  }
}

pub spec fn are_all_different(definitions: [Definition]) -> Bool {
  every at, definition in definitions {
    every earlier in 0..at { definitions[earlier].name != definition.name }
  }
}

pub fn check(definitions: [Definition]) {
  claim succeeds == (are_all_different(definitions) and are_all_known(definitions))

  positions = find_positions(definitions)
  for user, definition in definitions {
    for name in definition.formula.names {
      if positions.get(name) is some(at) {
        if at >= user { fail refuse_early_use(definitions, positions, user, at) }
      } else if name != "pi" {
        fail definition.refusal("{definition.name} mentions {name}, which isn't defined")
      }
    }
  }
}

fn find_positions(definitions: [Definition]) -> Positions {
  claim succeeds == are_all_different(definitions)
  claim if succeeds {
    every name, at in result { 0 <= at < definitions.size and definitions[at].name == name }
  }

  claim if succeeds {
    every definition in definitions { result.has(definition.name) }
  }

  var positions = Positions()
  for at, definition in definitions {
    invariant every name, first in positions { 0 <= first < at and definitions[first].name == name }

    if positions.get(definition.name) is some(first) {
      fail definition.refusal(
        "{definition.name} is already defined on line {definitions[first].line}"
      )
    }

    positions[definition.name] = at
  }

  positions
}

// Every circle has a name that's used too early. Moving a line can't mend a circle, so it gets its
// own message.
fn refuse_early_use(
  definitions: [Definition],
  positions: Positions,
  user: Int,
  used: Int,
) -> Refusal {
  mentions = graph.Graph.of(definitions, (edges, definition) => {
    edges.add_all(definition.formula.names.filter_map(name => positions.get(name)))
  })

  (early, late) = (definitions[user], definitions[used])
  if mentions.shortest_path(user, at => at == user) is some(circle) {
    route = circle.map(at => definitions[at].name).join(" -> ")
    return early.refusal("circular dependency: {route}")
  }

  early.refusal("{early.name} mentions {late.name}, which isn't defined until line {late.line}")
}
