// Which details would save him on a page, if any would.
import ./comic { Comic, Setup }
import ./props { Prop }
import ./rescue { is_rescue }
import ./ring { Detail, spot_count }

pub fn saves(setup: Setup, detail: Detail) -> Bool {
  claim result
    == (setup.page_with(detail) is some(page)
      and is_rescue(page.accident, setup.stumble, setup.spent))

  setup.page_with(detail)?.verdict == :saved
}

pub fn can_be_saved(setup: Setup) -> Bool {
  claim result == not is_doomed(setup)

  details_of(Prop.all).any(detail => saves(setup, detail))
}

// Says whether some detail could then save him on the next page, if there is one.
pub fn spares_next_page(setup: Setup, detail: Detail) -> Bool {
  next = setup.page_with(detail)?.next_setup() else return true
  can_be_saved(next)
}

// Returns a detail that saves him, using one of these props. It prefers one that leaves a way to
// save him on the next page too.
pub fn saving_detail(setup: Setup, props: [Prop]) -> Detail? {
  claim terminates
  claim never panics
  claim match result {
    some(detail) => props.has(detail.prop) and saves(setup, detail)
    none => every detail: Detail { not (props.has(detail.prop) and saves(setup, detail)) }
  }

  working = details_of(props).filter(detail => saves(setup, detail))
  working.first_where(detail => spares_next_page(setup, detail)) else working.first()
}

pub fn details_of(props: [Prop]) -> List<Detail> {
  claim every detail: Detail { result.has(detail) == props.has(detail.prop) }

  var details = List<Detail>()
  for i, prop in props {
    for spot in 1..=spot_count {
      invariant every detail: Detail {
        details.has(detail)
          == (props[..i].has(detail.prop) or (detail.prop == prop and detail.spot < spot))
      }

      details.push(Detail { prop, spot })
    }
  }

  details
}

// The rest is for the claims. It says what the code above must do, and is kept apart from it.

// Nothing can save him on this page.
pub spec fn is_doomed(setup: Setup) -> Bool {
  every detail: Detail { not saves(setup, detail) }
}

pub spec fn is_undrawn_page_doomed(comic: Comic) -> Bool {
  comic.setup() is some(undrawn) and is_doomed(undrawn)
}
