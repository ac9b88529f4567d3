// The end of the story, and the whole comic from cover to cover.
import icons { Icon }
import widgets/dialog
import ../film/finale { finale }
import ../film/timing { last_moment }
import ../rules/comic { Comic }
import ../rules/story { Ending, Show }
import ../script { farewell, lines }
import ../studio
import ../words { closing_line, longest_rescue, score }
import ./drawn_panels { DrawnPanels }
import ./panels { WidePicture }
import ./sharing { ShareButton }

pub view TheEnd(comic: Comic, ending: Ending) {
  var is_asking = false

  // A task stops when its view goes, so the question never outlives the comic that it's about.
  task ask {
    run while @is_asking

    await play_again(comic.show.next())
    @is_asking = false
  }

  <article class="sheet"><FinalPanel comic={comic} ending={ending}/></article>
  <div class="side">
    <section class="box summary" aria-label="How it went">
      <h2>"The End"</h2>
      <p class="score">{score(comic)}</p>
      if longest_rescue(comic) is some(sentence) { <p class="score">{sentence}</p> }
      if ending != :star {
        <p>"This is one of four endings. Can you keep him out of the net altogether?"</p>
      }
      <button class="primary" autofocus on.click={studio.open_book()}>
        "Read your whole comic"
      </button>
      <ShareButton comic={comic}/>
      <button on.click={@is_asking = true}>"Play {comic.show.next().title}’s show"</button>
    </section>
  </div>
}

fn play_again(show: Show) {
  detail = "This rubs out the comic that you’ve just made. To keep it, copy its link first."
  if await dialog.confirm("Start {show.title}’s show?", detail: detail, accept: "Start") {
    studio.start(show)
  }
}

view FinalPanel(comic: Comic, ending: Ending) {
  last = comic.pages.last() else return

  <figure class="panel finale">
    <h2>{farewell(ending).title}</h2>
    <WidePicture
      shot={finale(last, ending)}
      label={if ending == :net_tester { "The bulb is still dark." } else { "The new bulb shines." }}
    />
    <figcaption class="caption">{farewell(ending).caption}</figcaption>
  </figure>
}

// The children are buttons, which go beside Print.
pub view Book(comic: Comic, children: view(), is_own: Bool = false) {
  <div class="book">
    <header class="box">
      <hgroup><h2>"{comic.show.title}’s show"</h2><p>{score(comic)}</p></hgroup>
      <button on.click={Window.print()}><Icon name={icons.printer}/>"Print"</button>
      children()
    </header>
    for index, page in comic.pages key page.setup.scene {
      <article class="sheet">
        <h3>"{page.setup.scene.page}. {lines(page.setup.scene).title}"</h3>
        <DrawnPanels page={page} time={last_moment(page)}/>
        <p class="panel caption">{closing_line(page)}</p>
        if is_own {
          <button on.click={studio.change_page(index)}>"Try another detail"</button>
        }
      </article>
    }
    if comic.ending() is some(ending) { <FinalPanel comic={comic} ending={ending}/> }
  </div>
}
