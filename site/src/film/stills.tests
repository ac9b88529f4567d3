import ../art/layout { floor_y }
import ../rules/codes { from_code }
import ../rules/props { Edition, Prop }
import ../rules/story { Show }
import ../rules/tours { toured_pages }
import ./frames { random_pages, words_in }

fn sees(camera: Camera, point: Point) -> Bool {
  (point.x - camera.center.x).abs() < camera.width / 2.0 - 40.0
    and (point.y - camera.center.y).abs() < camera.width * 3.0 / 8.0
}

test "each close-up shows the prop that its caption names, just as it's set off" (
  show: Show,
  edition: Edition,
  seed: u32,
) {
  for page in random_pages(show, edition, seed) {
    for i, link in page.accident.links {
      shot = link_still(page, i)
      figure =
        shot.figures.first_where(it => it.prop == link.detail.prop) else panic("it's missing")
      expect figure.is_set_off and figure.at == Point(spot_x(link.detail.spot), floor_y)
      expect sees(shot.camera, figure.at)
    }

    for shot in [stumble_still(page), outcome_still(page)] {
      expect sees(shot.camera, shot.clown.at.raised(60))
    }
  }
}

// Says whether a panel has all of a box, which is tilted about its middle.
fn holds(shot: Shot, middle: Point, half: Point, tilt: F64) -> Bool {
  (across, down) = (tilt.cos().abs(), tilt.sin().abs())
  offset = middle - shot.camera.center
  offset.x.abs() + half.x * across + half.y * down <= shot.camera.width / 2.0
    and offset.y.abs() + half.y * across + half.x * down <= shot.camera.width * 3.0 / 8.0
}

// This takes in his hair and his hat, and enough room to tell them from the panel's border. A word
// is drawn in front of him, so it has to be off to the side.
fn shows_his_head(shot: Shot) -> Bool {
  clown = shot.clown
  middle = clown.at.raised(60) + Point(clown.tilt.sin(), -clown.tilt.cos()) * 48.0
  holds(shot, middle, Point(35 + 12, 32 + 12), clown.tilt)
    and lettering(shot).all(((_, at, half)) => (at.x - middle.x).abs() >= half.x + 35.0)
}

fn shows_all_of(shot: Shot, prop: Prop) -> Bool {
  shot.figures.any(it => it.prop == prop and holds(shot, it.at.raised(53), Point(50, 57), 0))
}

// These are in ems, from DejaVu Sans Bold, which is the widest of the lettering's fonts.
table width_of(letter: Char) -> F64 {
  'W'                      => 1.11
  'M'                      => 1.0
  'D' or 'G' or 'H' or 'N' or 'O' or 'Q' or 'U' => 0.85
  'A' or 'B' or 'K' or 'R' => 0.78
  'E' or 'F' or 'L' or 'T' => 0.69
  'I' or '!' or '-'        => 0.46
  else                     => 0.74
}

// Gives each word, its middle, and half of its width and height.
fn lettering(shot: Shot) -> List<(Text, Point, Point)> {
  (shot.marks + shot.effects).filter_map(effect => {
    :word(text, at, _, size) = effect else return none
    var ems = 0.0
    for letter in text.chars { ems += width_of(letter) }
    (text, at, Point(ems / 2.0, 0.5) * size)
  })
}

fn cut_words(shot: Shot) -> List<Text> {
  lettering(shot).filter(((_, at, half)) => not holds(shot, at, half, -0.1)).map(it => it.0)
}

test "on two last pages, the first close-up has his whole head, the prop and no part of a word" {
  (code, prop) = each(
    ("monday.goat1.ball7.elephant3.balloon1.mouse5.mop1", Prop.balloon),
    ("friday.parrot5.unicycle4.jack7.elephant2.cat10.mouse6", Prop.mouse),
  )

  page = from_code(code)?.pages.last() else panic("the code is good")
  shot = link_still(page, 0)
  expect (cut_words(shot), shows_his_head(shot), shows_all_of(shot, prop)) == ([], true, true)
}

fn small_panels(page: Page) -> List<Shot> {
  links = List.filled_by(page.accident.links.size, i => link_still(page, i))
  [stumble_still(page)] + links + [outcome_still(page)]
}

test "no small panel has part of a word" {
  for page in toured_pages() { expect small_panels(page).flat_map(cut_words) == [] }
}

test "the first link's close-up has his whole head, and all of the prop" {
  for page in toured_pages() {
    first = page.accident.chain().first() else continue
    shot = link_still(page, 0)
    expect shows_his_head(shot) and shows_all_of(shot, first)
  }
}

test "the stumble and each prop that sets off another keep their words, and so does a fall" {
  for page in toured_pages() {
    counts = small_panels(page).map(shot => words_in(shot).size)
    links = page.accident.links.size
    expect counts[0] == 1 and (links == 0 or counts[2..links + 1].all(count => count == 1))
    expect page.is_saved() or counts[links + 1] == 1
  }
}
