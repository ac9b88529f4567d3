// The end of the story.
import widgets/dialog
import ../rules/comic { Comic }
import ../rules/story { Ending, Show }
import ../studio
import ../words { longest_rescue, score }
import ./final_panel { FinalPanel }
import ./sharing { ShareButton }

pub view TheEnd(comic: Comic, ending: Ending) {
  var is_asking = false

  // A task stops when its view goes, so the question never outlives the comic that it's about.
  task ask {
    run while @is_asking

    await play_again(comic.show.next())
    @is_asking = false
  }

  <article class="sheet"><FinalPanel comic={comic} ending={ending}/></article>
  <div class="side">
    <section class="box summary" aria-label="How it went">
      <h2 class="big-title">"The End"</h2>
      <p class="score">{score(comic)}</p>
      if longest_rescue(comic) is some(sentence) { <p class="score">{sentence}</p> }
      if ending != :star {
        <p>"This is one of four endings. Can you keep him out of the net altogether?"</p>
      }
      <button class="primary" autofocus on.click={studio.open_book()}>
        "Read your whole comic"
      </button>
      <ShareButton comic={comic}/>
      <button on.click={@is_asking = true}>"Play {comic.show.next().title}’s show"</button>
    </section>
  </div>
}

fn play_again(show: Show) {
  detail = "This rubs out the comic that you’ve just made. To keep it, copy its link first."
  if await dialog.confirm("Start {show.title}’s show?", detail: detail, accept: "Start") {
    studio.start(show)
  }
}
