// The buttons in the corner, and the dialogs that they open.
import icons { Icon }
import widgets/dialog
import ../band
import ../rules/story { Show }
import ../studio
import ./chips { ForceName }
import ./prop_box { Portrait }

type Sheet = help | shows

pub view Toolbar() {
  var open: Sheet? = none

  <div class="tools">
    <button
      class="icon"
      aria-label="Mute"
      data-tip={if band.is_muted { "Turn sound on" } else { "Turn sound off" }}
      aria-pressed={band.is_muted}
      on.click={band.toggle()}
    >
      if band.is_muted { <Icon name={icons.volume_x}/> } else { <Icon name={icons.volume_2}/> }
    </button>
    <button class="icon" aria-label="How to play" data-tip="How to play" on.click={@open = :help}>
      <Icon name={icons.circle_help}/>
    </button>
    <button class="icon" aria-label="New comic" data-tip="New comic" on.click={@open = :shows}>
      <Icon name={icons.book_plus}/>
    </button>
  </div>
  match @open {
    some(:help) => <Help on.close={@open = none}/>
    some(:shows) => <Shows on.close={@open = none}/>
    none => {}
  }
}

view Help(on.close) {
  <dialog.Dialog class="box" aria-label="How to play" on.close={on.close()}>
    <h2>"How to play"</h2>
    <p>
      "Before each stumble, add one prop to the picture. Then see if the props set each other off, all the way to Mr. Watts."
    </p>
    <ul>
      <li>
        "A "
        <ForceName force={:push}/>
        " runs along the floor, and stops at the first prop in its way."
      </li>
      <li>"A " <ForceName force={:fright}/> " is heard over everything in between."</li>
      <li>
        "A " <ForceName force={:bounce}/> " flies over things too, and only a bounce can save him."
      </li>
    </ul>
    <p>
      "Each prop takes one turn, and sets off one thing within its reach. A prop that moves stops on the free spot nearest to what it set off, and it’s still there on the next page."
    </p>
    <p>
      "After each rescue, he needs one more prop in the chain. And the same props in the same order never save him twice!"
    </p>
    <p>"Stuck? Ask for a Hint, or open an earlier page and try another detail."</p>
    <button class="primary" on.click={on.close()}>"Got it"</button>
  </dialog.Dialog>
}

view Shows(on.close) {
  <dialog.Dialog class="box" aria-label="New comic" on.close={on.close()}>
    <h2>"Start a new comic"</h2>
    <p>
      "Each night, something different has been left lying in the ring."
      if not studio.comic.pages.is_empty() {
        <strong>" This rubs out the comic that you have now."</strong>
      }
    </p>
    <div class="shows">
      for show in Show.all {
        <button
          class="plain"
          on.click={
            studio.start(show)
            on.close()
          }
        >
          for detail in show.clutter key detail.prop { <Portrait prop={detail.prop}/> }
          <strong>{show.title}</strong>
        </button>
      }
    </div>
    <button autofocus on.click={on.close()}>"Keep this comic"</button>
  </dialog.Dialog>
}
