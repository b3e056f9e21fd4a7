// Taking a trip in from a link, and giving one out as a link or as a message.
import browser
import router
import widgets/toasts
import ../rules/links
import ../rules/trip { Trip }
import ../rules/wording
import ./desk
import ./settlement
import ./trips

const link_prefix = "trip="

// A trip that's waiting for leave to replace the person's own, and the part to open it at.
// dialog.confirm can't ask that, since it's declined when a link changes only the fragment.
pub data Offer { trip: Trip, part: desk.Part }

pub var offer: Offer? = none

pub fn propose(trip: Trip, part: desk.Part) {
  trips.catch_up()
  @offer = Offer { trip, part }
  if not trips.has_own_work or trip == trips.trip { accept() }
}

// A yes only counts for the trip that the question showed. Otherwise it stays open, up to date.
pub fn accept() {
  asked_about = copy trips.trip
  trips.catch_up()
  if trips.trip != asked_about { return }
  accepted = @offer.take() else return
  trips.open(accepted.trip)
  desk.open(accepted.part)
  if accepted.part == :friends { Window.focus("new-friend") }
}

pub fn decline() { @offer = none }

task open_link {
  restart on router.fragment()

  fragment = router.fragment()
  packed = fragment.strip_prefix(link_prefix) else return
  if links.unpack(packed) is some(shared) {
    propose(shared, :settle)
  } else {
    toasts.show("That link is damaged or cut short. Ask for it again.", kind: :error, duration: 0s)
  }

  // Otherwise a reload would offer to put the link's trip back over later changes.
  router.replace("#")
}

pub fn copy_link() {
  page = window.location.href.cut('#').0
  copy_text(
    "{page}#{link_prefix}{links.pack(trips.trip)}",
    "Link copied. It opens a copy of this trip as it is now.",
  )
}

pub fn copy_plan() {
  copy_text(wording.message(trips.trip, settlement.plan), "List copied.")
}

action copy_text(text: Text, notice: Text) {
  queue if running

  if await Clipboard.write(text) {
    toasts.show(notice, kind: :success)
  } else {
    toasts.show("This browser wouldn't copy it.", kind: :error)
  }
}
