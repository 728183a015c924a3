// Gives the senior a link to their draft, or the reasons why there's none.
import browser
import icons { Icon }
import router
import ./draft
import ./link

// `code` says which shot it's for, so that it's shown only while the draft is that shot.
data Offer { code: Text, address: Text, is_copied: Bool? = none }

var offer: Offer? = none

live code = link.code_for(draft.timing)

action copy_link() {
  restart if running

  whole = @code else return Window.focus("flaws")

  // After the #, the shot never reaches the page's host.
  path = router.url.cut('#').0.cut('?').0
  address = "{window.origin}{path}#{whole}"
  @offer = Offer { code: whole, address }
  is_copied = await Clipboard.write(address)
  @offer = Offer { code: whole, address, is_copied }
}

pub view Handout() {
  live shown = if @offer?.code == @code { @offer } else { none }

  <button class="primary" on.click={copy_link()}><Icon name={icons.link}/>"Copy link"</button>
  <div id="flaws" role="status" tabindex="-1">
    if @code is none {
      <p><b>"There's no link yet."</b></p>
      for flaw in draft.timing.flaws() { <p class="flaw">{flaw.reason}</p> }
    } else if @shown?.is_copied is some(is_copied) {
      <p>
        if is_copied {
          "Copied. Send it to your apprentices."
        } else {
          "This browser wouldn't copy it, so copy it from here."
        }
      </p>
    }
  </div>
  if @shown is some(offered) {
    <textarea aria-label="Link" readonly value={offered.address}></textarea>
  }
}
