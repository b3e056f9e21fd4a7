// Reading the link that the page was opened with, and copying a link or the list of payments.
import browser
import router
import widgets/toasts
import ../rules/links
import ../rules/wording
import ./replacement
import ./settlement
import ./trips

const link_prefix = "trip="

task open_link {
  restart on router.fragment()

  fragment = router.fragment()
  packed = fragment.strip_prefix(link_prefix) else return
  if links.unpack(packed) is some(shared) {
    replacement.propose(shared, :settle)
  } else {
    toasts.show("That link is damaged or cut short. Ask for it again.", kind: :error, duration: 0s)
  }

  // Otherwise a reload would offer to put the link's trip back over later changes.
  router.replace("#")
}

pub fn copy_link() {
  page = window.location.href.cut('#').0
  copy_text(
    "{page}#{link_prefix}{links.pack(trips.trip)}",
    "Link copied. It opens a copy of this trip as it is now.",
  )
}

pub fn copy_plan() {
  copy_text(wording.message(trips.trip, settlement.plan), "List copied.")
}

action copy_text(text: Text, notice: Text) {
  queue if running

  if await Clipboard.write(text) {
    toasts.show(notice, kind: :success)
  } else {
    toasts.show("This browser wouldn't copy it.", kind: :error)
  }
}
