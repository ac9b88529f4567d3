// The picture that ends a finished comic.
import ../film/finale { finale }
import ../rules/comic { Comic }
import ../rules/story { Ending }
import ../script { farewell }
import ./panels { WidePicture }

pub view FinalPanel(comic: Comic, ending: Ending) {
  last = comic.pages.last() else return

  <figure class="panel finale">
    <h2 class="big-title">{farewell(ending).title}</h2>
    <WidePicture
      shot={finale(last, ending)}
      label={if ending == :net_tester { "The bulb is still dark." } else { "The new bulb shines." }}
    />
    <figcaption class="caption">{farewell(ending).caption}</figcaption>
  </figure>
}
