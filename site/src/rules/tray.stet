import json { Json }

// The ids of the chosen shows, in her order. None is there twice, or it would be counted twice.
pub type Tray { pub readonly ids: List<Text> = [] }
  // allow(slow-guard): A tray holds a few dozen shows at most, and only its owner saves it.
  claim every later in 0..@ids.size {
    every earlier in 0..later { @ids[earlier] != @ids[later] }
  }

pub Tray is Json

pub fn Tray.new() -> Tray { Tray {} }

pub fn Tray.add(edit self, id: Str) {
  claim @ids.has(id)

  if not @ids.has(id) { @ids.push(id) }
}

pub fn Tray.remove(edit self, id: Str) {
  claim not @ids.has(id)

  if @ids.find(id) is some(at) { _ = @ids.remove(at) }
}

// Moves a show in front of another, or to the end if that one is missing.
pub fn Tray.move(edit self, id: Str, before: Text?) {
  claim @ids.size == old @ids.size

  from = @ids.find(id) else return
  moved = @ids.remove(from)
  to = if before is some(next) { @ids.find(next) else @ids.size } else { @ids.size }
  @ids.insert(to, moved)
}

test "shows are added once, moved and removed" {
  var tray = Tray()
  for id in ["a", "b", "a", "c"] { tray.add(id) }
  tray.move("c", "a")
  expect tray.ids == ["c", "a", "b"]
  tray.move("c", none)
  tray.move("gone", "a")
  tray.remove("a")
  expect tray.ids == ["b", "c"]
}
