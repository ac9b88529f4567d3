// Sends a comic to a friend as a link, and shows one that has arrived.
import browser
import icons { Icon }
import router
import ../rules/codes { from_code, to_code }
import ../rules/comic { Comic }
import ./book { Book }

// If the browser won't copy the link, it's shown so that it can be copied by hand.
pub view ShareButton(comic: Comic) {
  var was_copied: Bool? = none
  var link = ""

  <button
    on.click={
      @link = "{site_address()}?comic={to_code(comic)}"
      @was_copied = await Clipboard.write(@link)
    }
  >
    <Icon name={icons.link}/>
    if @was_copied == true { "Link copied!" } else { "Copy a link for a friend" }
  </button>
  if @was_copied == false { <input readonly aria-label="Link to copy" value={@link}/> }
}

fn site_address() -> Text { window.location.origin + window.location.pathname }

// Reading a friend's comic leaves the reader's own as it is.
pub view SharedComic(code: Str) {
  if from_code(code) is some(comic) {
    // Only a finished comic is ever sent.
    if comic.ending() is none {
      <p class="box warning" role="alert">
        "This comic stops before its end. Part of the link may have been lost on the way."
      </p>
    }

    <Book comic={comic}><MakeYourOwn/></Book>
  } else {
    <section class="box">
      <p role="alert">
        "This link doesn’t lead to a comic. Part of it may have been lost on the way."
      </p>
      <MakeYourOwn/>
    </section>
  }
}

view MakeYourOwn() {
  <button class="primary" on.click={router.push("?")}>"Make your own"</button>
}
