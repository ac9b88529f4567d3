// Decides which sounds go with a film, and when. Each is a few sliding tones.
import ../rules/comic { Page }
import ../rules/props { Prop }
import ../rules/story { Slip }
import ./fall { back_on_wire, hits_net }
import ./timing { falling_beat, impact, launch }

pub type Voice = soft | reedy

// A tone slides between two pitches, in hertz. It's sounded `times` times, for `seconds` each.
pub data Sound { voice: Voice, from: F64, to: F64, seconds: F64, times: Int = 1 }

pub data Cue { beat: F64, sound: Sound }

fn soft(from: F64, to: F64, seconds: F64, times: Int = 1) -> Sound {
  Sound { voice: :soft, from, to, seconds, times }
}

fn reedy(from: F64, to: F64, seconds: F64, times: Int = 1) -> Sound {
  Sound { voice: :reedy, from, to, seconds, times }
}

fn prop_sound(prop: Prop) -> Sound {
  match prop {
    :goat => reedy(400, 350, 0.07, times: 6)
    :mop => soft(420, 110, 0.5)
    :unicycle => soft(900, 1200, 0.11, times: 4)
    :barrel => soft(130, 95, 0.08, times: 7)
    :balloon => reedy(900, 260, 0.6)
    :mouse => soft(1700, 2300, 0.1, times: 3)
    :parrot => reedy(1100, 700, 0.2, times: 2)
    :drum => soft(170, 50, 0.3, times: 2)
    :cat => reedy(760, 480, 0.5)
    :ball => soft(160, 520, 0.25, times: 2)
    :elephant => reedy(300, 560, 0.55)
    :jack => soft(220, 900, 0.1, times: 5)
  }
}

fn slip_sound(slip: Slip) -> Sound {
  match slip {
    :noise => reedy(620, 150, 0.35)
    :hat | :shoe => soft(800, 300, 0.5)
    :tape => reedy(250, 1000, 0.5)
  }
}

pub fn cues(page: Page) -> List<Cue> {
  var all: List<Cue> = [Cue { beat: launch, sound: slip_sound(page.setup.scene.slip) }]
  for i, prop in page.accident.chain() {
    all.push(Cue { beat: F64(i + 1) + launch, sound: prop_sound(prop) })
  }

  fall = falling_beat(page)
  if page.is_saved() {
    all.push(Cue { beat: fall + impact, sound: soft(250, 1200, 0.6) })
    all.push(Cue { beat: fall + back_on_wire, sound: reedy(392, 392, 0.15) })
    for pitch in [523.0, 659.0, 784.0] {
      all.push(Cue { beat: fall + back_on_wire + 0.15, sound: reedy(pitch, pitch, 0.8) })
    }
  } else {
    all.push(Cue { beat: fall + hits_net, sound: reedy(230, 170, 0.35, times: 3) })
  }

  all
}
