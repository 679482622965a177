// Reads a save, and keeps what it can of one that's damaged.
part of progress

// If the last puzzle's name, a solved mark, a puzzle's work or a trial's beginning can't be read,
// that's all that is lost.
pub fn read_save(text: Str) -> Progress? {
  if json.try_decode<Progress>(text) is some(whole) { return whole }
  save = try json.try_decode<json.Tree>(text)
  if save is not :object(_) { return none }
  var progress = Progress { last_played: save.at("last_played").as_text() else "" }
  for mark in save.list_at("solved") else [] {
    if mark.as_text() is some(name) { progress.solved.add(name) }
  }

  progress.unfinished = read_works(save, "unfinished")
  progress.trials = read_works(save, "trials")
  progress
}

fn read_works(save: json.Tree, field: Str) -> Map<Text, Work> {
  var found = Map<Text, Work>()
  if save.get(field) is some(:object(works)) {
    for i, name in works.names { found[name] = read_work(copy works.values[i]) else continue }
  }

  found
}

// A damaged maybe takes the rest of its cell's with it, since they might leave out the true number.
fn read_work(take tree: json.Tree) -> Work? {
  maybes = tree.remove("maybes")
  var work = try json.try_decode<Work>(tree.json())
  if maybes is some(:list(cells)) {
    for saved in cells {
      (cell, numbers) = json.try_decode<(Cell, Set<Note>)>(saved.json()) else continue
      work.maybes[cell] = numbers
    }
  }

  work
}
