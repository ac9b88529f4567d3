import ../rules/codes { from_code }
import ./timing { last_moment }

test "each prop is heard in its own beat, and every cue comes before the film ends" {
  comic = from_code("monday.elephant7.mop1") else panic("that's a rescue and a repeat")
  for page in comic.pages {
    heard = cues(page).filter(cue => cue.beat.floor_mod(1).is_near(launch, 0.001))
    expect heard.map(cue => cue.beat.floor()) == [0.0, 1.0, 2.0, 3.0]
    expect heard[2].sound == prop_sound(:drum)
    expect cues(page).all(cue => cue.beat < last_moment(page))
  }
}

test "a rescue ends on a rising note, and a fall on a sinking one" {
  comic = from_code("monday.elephant7.mop1") else panic("that's a rescue and a repeat")
  endings = comic.pages.map(page => cues(page).filter(cue => cue.beat > 3.5)[0].sound)
  expect endings.map(sound => sound.to > sound.from) == [true, false]
}
