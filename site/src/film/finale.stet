// The last picture in the comic.
import ../art/effects { Effect }
import ../art/layout { bulb_at, net_y, on_wire }
import ../art/people { Clown }
import ../art/point { Arc, Point }
import ../art/shots { Load, Shot, resting }
import ../rules/comic { Page }
import ../rules/story { Ending }

pub fn finale(last: Page, ending: Ending) -> Shot {
  edge = on_wire(last.setup.scene.falls_at)
  in_net = Point(edge.x, net_y + 60.0)
  clown = if last.is_saved() {
    Clown { at: edge + Point(24, 0), mood: :glad, has_bulb: false }
  } else {
    Clown { at: in_net, tilt: -1.2, mood: :glad, has_bulb: ending == :net_tester }
  }

  click = Effect.word("CLICK!", bulb_at + Point(-170, -50), :push, 48)
  effects: List<Effect> = match ending {
    :star => [:confetti(1.3), :confetti(2.1), click, :word("BRAVO!", Point(440, 150), :fright, 84)]
    :job_done => [click]
    :lucky_drop => [
      :arrow(:bounce, Arc { from: in_net.raised(125), to: bulb_at.raised(-30), lift: 40 }, ""),
      click,
    ]
    :net_tester => [:word("Z z z…", in_net + Point(-90, -140), :fright, 48)]
  }

  Shot {
    seconds: 1,
    clown,
    is_on_wire: last.is_saved(),
    load: Load { scene: last.setup.scene, at: Point(640, net_y + 14.0), facing: 1, tilt: 0.06 },
    figures: last.leftovers.details().map(detail => resting(detail, 0)),
    effects,
    net_dip: if last.is_saved() { 0.0 } else { 26.0 },
    is_cheering: last.is_saved(),
    is_lit: ending != :net_tester,
    is_ringmaster_left: true,
  }
}
