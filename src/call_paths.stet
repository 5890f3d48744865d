// Gives each distinct call path a small id, so that a section needn't carry its callers' names.

pub type PathId = index of CallPaths.steps

type Step { caller: PathId?, name: Text, callees: Map<Text, PathId> = Map() }

pub type CallPaths { steps: List<Step> = [], roots: Map<Text, PathId> = Map() }
  claim every name, path in @roots { @is_step(path, none, name) }
  claim every at, step in @steps {
    every name, path in step.callees {
      @steps.get(Int(path)) is some(callee)
        and callee.name == name
        and callee.caller is some(caller)
        and Int(caller) == at
    }
  }

// Whether the path is the caller's with this name added.
pub spec fn CallPaths.is_step(self, path: PathId, caller: PathId?, name: Str) -> Bool {
  @steps.get(Int(path)) is some(step) and step.caller == caller and step.name == name
}

pub fn CallPaths.new() -> CallPaths { CallPaths {} }

// Returns the id of the path that adds `name` to the caller's, or that starts with it.
pub fn CallPaths.extend(edit self, caller: PathId?, name: Str) -> PathId {
  claim @is_step(result, caller, name)

  // An id never changes its meaning.
  claim every at, was in old @steps {
    @steps.get(at) is some(step) and step.caller == was.caller and step.name == was.name
  }

  if @callees(caller).get(name) is some(known) { return known }

  @steps.push(Step { caller, name })
  path = PathId.at(@steps, @steps.size - 1)
  @callees(caller)[name] = path
  path
}

fn CallPaths.callees(self, caller: PathId?) -> edit Map<Text, PathId> {
  if caller is some(path) { @steps[path].callees } else { @roots }
}

// Joins the names with semicolons, outermost first.
pub fn CallPaths.text(self, path: PathId) -> Text {
  var names = List<Str>(), next: PathId? = path
  while next is some(step) {
    names.push(@steps[step].name)
    next = @steps[step].caller
  }

  names.reverse()
  names.join(";")
}

test "a path has one id, and the same name under another caller has another" {
  var paths = CallPaths()
  update = paths.extend(none, "update")
  inner = paths.extend(update, "physics")
  outer = paths.extend(none, "physics")
  expect paths.extend(update, "physics") == inner and inner != outer
  expect paths.text(inner) == "update;physics" and paths.text(outer) == "physics"
}
