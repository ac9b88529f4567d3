// What could set off what, for the arrows that the reader plans by.
import ./props { Edition, Prop }
import ./ring { Detail, Nudge, Ring }

// Lists the props that a nudge could set off, as the ring stands now.
pub fn targets(ring: Ring, nudge: Nudge, sender: Prop?, edition: Edition) -> List<Detail> {
  claim every detail: Detail {
    result.has(detail)
      == (ring.shows(detail)
        and detail.prop != sender
        and detail.prop.is_set_off_by(nudge.force, edition)
        and ring.carries(nudge, detail.spot, sender))
  }

  ring.details().filter(detail => {
    detail.prop != sender
      and detail.prop.is_set_off_by(nudge.force, edition)
      and ring.carries(nudge, detail.spot, sender)
  })
}
