import json { Json }

// The ids of the chosen shows, in her order. None is there twice, or it would be counted twice.
pub type Tray { pub readonly ids: List<Text> = [] }
  // allow(slow-guard): A tray holds a few dozen shows at most, and only its owner saves it.
  claim every later in 0..@ids.size {
    every earlier in 0..later { @ids[earlier] != @ids[later] }
  }

pub Tray is Json

pub fn Tray.new() -> Tray { Tray {} }

pub fn Tray.add(edit self, id: Str) {
  claim @ids.has(id)
  claim if old @ids.has(id) { @ids == old @ids } else { @ids == old @ids + [id] }

  if not @ids.has(id) { @ids.push(id) }
}

pub fn Tray.remove(edit self, id: Str) {
  claim not @ids.has(id)
  claim @ids == (old @ids).filter(it => it != id)

  if @ids.find(id) is some(at) { _ = @ids.remove(at) }
}

// Moves a show in front of another, or to the end if that one is missing.
pub fn Tray.move(edit self, id: Str, before: Text?) {
  claim @ids.size == old @ids.size
  claim if before == id or not old @ids.has(id) { @ids == old @ids }

  // The other shows are all kept, in their order.
  claim @ids.filter(it => it != id) == (old @ids).filter(it => it != id)

  // It lands where she put it.
  claim if old @ids.has(id) and before != id {
    if before is some(next) and old @ids.has(next) {
      any at in 1..@ids.size { @ids[at - 1] == id and @ids[at] == next }
    } else {
      @ids.last() == id
    }
  }

  if before == id { return }
  from = @ids.find(id) else return
  moved = @ids.remove(from)
  spec others = @ids
  to = if before is some(next) { @ids.find(next) else @ids.size } else { @ids.size }
  @ids.insert(to, moved)
  prove @ids.filter(it => it != id) == others
}

test "shows are added once, moved and removed" {
  var tray = Tray()
  for id in ["a", "b", "a", "c"] { tray.add(id) }
  tray.move("c", "a")
  expect tray.ids == ["c", "a", "b"]
  tray.move("c", none)
  tray.move("gone", "a")
  tray.remove("a")
  expect tray.ids == ["b", "c"]
}

test "a show that's moved in front of itself stays where it is" {
  var tray = Tray()
  for id in ["a", "b"] { tray.add(id) }
  tray.move("a", "a")
  expect tray.ids == ["a", "b"]
}
