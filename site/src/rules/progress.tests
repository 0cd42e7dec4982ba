import ./play { random_play }
import ./strays

test "a late save from another tab doesn't pass a win to the next stray with that name" {
  (first, namesake) = (strays.level(1), strays.level(36))
  expect first.name == namesake.name and first.call != namesake.call
  var progress = Progress()
  progress.replace_stray(1, 2)
  progress.hear(first, first.call)
  for number in 2..36 { progress.replace_stray(u32(number), u32(number + 1)) }
  expect progress.stray_number == 36 and not progress.is_won(namesake.name)
}

test "a late save doesn't reach a stray of the same name that has just been gone to" {
  (first, namesake) = (strays.level(1), strays.level(36))
  var progress = Progress()
  progress.replace_stray(1, 36)
  progress.show_step(first)
  progress.keep(first, Layout(first.crest))
  progress.hear(first, first.call)
  expect not progress.is_won(namesake.name) and not progress.is_helped(namesake.name)
  expect progress.pieces(namesake.name).is_empty()
}

test "no stray has a real dinosaur's name, which would keep its work for ever" {
  expect not is_real(strays.level(u32(each(0..35))).name)
}

type Herd = hatchling | velafrons | stray
type Event = step(Herd) | right_honk(Herd) | puff(Herd) | start_over(Herd) | next_stray | reload

test "a win is unaided just when no step came before it" (events: List<Event>) {
  set_time_limit(2m)
  var progress = Progress(), story = List<Event>()
  var herds: List<Level> = [levels.all[0], levels.all[1], strays.level(1)]
  for event in events {
    story.push(event)
    match event {
      :step(who) => progress.show_step(herds[Int(who)])
      :right_honk(who) => progress.hear(herds[Int(who)], herds[Int(who)].call)
      :puff(who) => progress.hear(herds[Int(who)], none)
      :start_over(who) => progress.keep(herds[Int(who)], Layout(herds[Int(who)].crest))
      :reload => progress = json.decode<Progress>(json.encode(progress))
      :next_stray => {
        progress.replace_stray(progress.stray_number, progress.stray_number + 1)
        herds[2] = strays.level(progress.stray_number)
        story.retain(it => it is not :step(:stray) | :right_honk(:stray))
      }
    }

    for who in Herd.all {
      name = herds[Int(who)].name
      expect progress.is_won(name) == story.has(:right_honk(who))
      win = story.find(:right_honk(who)) else continue
      expect progress.is_helped(name) == story[..win].has(:step(who))
    }
  }
}

test "a win in an earlier version's save is unaided, and stays so" {
  var progress = json.decode<Progress>(`{"work":{"Hatchling":{"is_won":true}}}`)
  progress.show_step(levels.all[0])
  expect progress.is_won("Hatchling") and not progress.is_helped("Hatchling")
}

// Nos. 1 and 36 have the same name.
const numbers: List<u32> = [1, 2, 36]
const visited = numbers.map(strays.level)

type Which = first | second | namesake
type Move = see_step | win | go(Which) | reload

test "a stray's win is unaided just when no step came before it on any visit" (moves: List<Move>) {
  set_time_limit(2m)
  var progress = Progress(), here = Which.first, seen = Set<Which>()
  var win_had_help: Bool? = none
  for move in moves {
    match move {
      :see_step => {
        progress.show_step(visited[Int(here)])
        seen.add(here)
      }
      :win => {
        progress.hear(visited[Int(here)], visited[Int(here)].call)
        if win_had_help is none { win_had_help = seen.has(here) }
      }
      :go(there) => {
        progress.replace_stray(progress.stray_number, numbers[Int(there)])
        if there != here { win_had_help = none }
        here = there
      }
      :reload => progress = json.decode<Progress>(json.encode(progress))
    }

    name = visited[Int(here)].name
    expect progress.is_won(name) == (win_had_help is not none)
    expect progress.is_helped(name) == (win_had_help else seen.has(here))
  }
}

test "the help for the stray in an earlier version's save is there on coming back" {
  var progress = json.decode<Progress>(`{"stray_number":7,"work":{"Tubatitan":{"is_helped":true}}}`)
  progress.replace_stray(7, 42)
  expect not progress.is_helped("Tubatitan")
  progress.replace_stray(42, 7)
  expect progress.is_helped("Tubatitan")
}

test "whatever is played comes back from a save, and leaves the other crests alone" (seed: u32) {
  set_time_limit(2m)
  (level, other) = (levels.all[seed % 8], levels.all[(seed % 8 + 1) % 8])
  var progress = Progress()
  for layout in random_play(level, seed) {
    progress.keep(level, layout)
    progress = json.decode<Progress>(json.encode(progress))
    expect progress.layout(level) == layout and progress.layout(other) == Layout(other.crest)
  }
}
