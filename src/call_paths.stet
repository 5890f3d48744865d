// Gives each distinct call path a small id, so that a section needn't carry its callers' names.

pub type PathId = index of CallPaths.steps

type Step { caller: PathId?, name: Text, callees: Map<Text, PathId> = Map() }

pub type CallPaths { steps: List<Step> = [], roots: Map<Text, PathId> = Map() }

pub fn CallPaths.new() -> CallPaths { CallPaths {} }

// Returns the id of the path that adds `name` to the caller's, or that starts with it.
pub fn CallPaths.extend(edit self, caller: PathId?, name: Str) -> PathId {
  if @callees(caller).get(name) is some(known) { return known }

  @steps.push(Step { caller, name })
  path = PathId.at(@steps, @steps.size - 1)
  @callees(caller)[name] = path
  path
}

fn CallPaths.callees(self, caller: PathId?) -> edit Map<Text, PathId> {
  if caller is some(path) { @steps[path].callees } else { @roots }
}

// Joins the names with semicolons, outermost first.
pub fn CallPaths.text(self, path: PathId) -> Text {
  var names = List<Str>(), next: PathId? = path
  while next is some(step) {
    names.push(@steps[step].name)
    next = @steps[step].caller
  }

  names.reverse()
  names.join(";")
}

test "a path has one id, and the same name under another caller has another" {
  var paths = CallPaths()
  update = paths.extend(none, "update")
  inner = paths.extend(update, "physics")
  outer = paths.extend(none, "physics")
  expect paths.extend(update, "physics") == inner and inner != outer
  expect paths.text(inner) == "update;physics" and paths.text(outer) == "physics"
}
