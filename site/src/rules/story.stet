// The shape of the story: its scenes, how they branch, and how it can end. The words are in
// script.stet.
import ./props { Force }
import ./rescue { Stumble }
import ./ring { Detail, Nudge, Ring, Spot }

pub const page_count = 6

// Each night's show begins with different things left lying in the ring.
pub table Show | title: Str  | clutter: List<Detail> {
  monday       | "Monday"    | [Detail { prop: :cat, spot: 4 }, Detail { prop: :drum, spot: 6 }]
  tuesday      | "Tuesday"   | [Detail { prop: :balloon, spot: 2 }, Detail { prop: :elephant, spot: 4 }]
  wednesday    | "Wednesday" | [Detail { prop: :elephant, spot: 4 }, Detail { prop: :mop, spot: 6 }]
  thursday     | "Thursday"  | [Detail { prop: :elephant, spot: 3 }, Detail { prop: :jack, spot: 7 }]
  friday       | "Friday"    | [Detail { prop: :goat, spot: 3 }, Detail { prop: :ball, spot: 8 }]
}

// What he lets loose as he stumbles.
pub table Slip | force: Force {
  noise        | :fright
  hat          | :bounce
  shoe         | :bounce
  tape         | :push
}

// A scene is named for what he's carrying. After a rescue, the circus takes him for a wire walker
// and hands him a tea party. After the net, it takes him for a high diver and hands him the sea.
// The second stumble is much like the first on purpose, to tempt a reader to use a chain twice.
pub table Scene | page: Int | is_after_net: Bool | slip: Slip | starts_at: Spot | reach: Int
    | falls_at: Spot {
  bulb     | 1 | false | :noise | 2 | 2 | 6
  teacups  | 2 | false | :noise | 4 | 3 | 8
  duck     | 2 | true  | :tape  | 3 | 3 | 7
  cake     | 3 | false | :tape  | 8 | 3 | 3
  goldfish | 3 | true  | :shoe  | 7 | 3 | 4
  armchair | 4 | false | :hat   | 3 | 3 | 7
  bathtub  | 4 | true  | :hat   | 4 | 3 | 8
  piano    | 5 | false | :noise | 8 | 3 | 4
  boat     | 5 | true  | :tape  | 7 | 3 | 3
  cottage  | 6 | false | :shoe  | 5 | 3 | 9
  whale    | 6 | true  | :noise | 5 | 3 | 9
}

pub type Ending = star | job_done | lucky_drop | net_tester

pub fn Show.ring(self) -> Ring {
  claim every detail: Detail { result.shows(detail) == @clutter.has(detail) }

  Ring.of(@clutter)
}

pub fn Show.next(self) -> Show { Show.all[(Int(self) + 1) % Show.all.size] }

// Returns none after the last page.
pub fn Scene.next(self, was_saved: Bool) -> Scene? {
  claim match result {
    some(next) => next.page == @page + 1 and next.is_after_net == not was_saved
    none => @page == page_count
  }

  Scene.all.first_where(scene => scene.page == @page + 1 and scene.is_after_net != was_saved)
}

// Every rescue makes the next disaster one prop grander.
pub fn Scene.stumble(self, rescues: Int) -> Stumble {
  claim is_stumble_of(result, self, rescues)

  start = Nudge { force: @slip.force, from: @starts_at, reach: @reach }
  Stumble { start, falls_at: @falls_at, need: 2 + rescues }
}

// The search reads the stumble and the pictures read the scene, so the two have to agree.
pub spec fn is_stumble_of(stumble: Stumble, scene: Scene, rescues: Int) -> Bool {
  stumble.start.force == scene.slip.force
    and stumble.start.from == scene.starts_at
    and stumble.start.reach == scene.reach
    and stumble.falls_at == scene.falls_at
    and stumble.need == 2 + rescues
}

pub table ending(rescues: Int, ends_on_wire: Bool) -> Ending {
  6 | _     => :star
  0 | _     => :net_tester
  _ | true  => :job_done
  _ | false => :lucky_drop
}
