import icons { Icon }
import widgets/dialog
import ./controls { Problem }
import ./office
import ./skarra { site_name }

pub view Frame(children: view()) {
  <div class="frame light">
    <header class="masthead screen-only">
      <a href="/"><Icon name={icons.fish}/>{site_name}</a>
      <span>"Pen transfer record"</span>
    </header>
    <Warnings/>
    <main>children()</main>
    <dialog.ConfirmDialog/>
  </div>
}

// These can't be dismissed. Stet's own notice of a failed save can, and then doesn't come back.
view Warnings() {
  if not (office.is_unsaved or office.was_overtaken) { return }

  <div class="warnings screen-only">
    if office.is_unsaved {
      <Problem text="The book couldn’t be saved, so print any new record before you leave."/>
    }
    if office.was_overtaken {
      <Problem text="The book was changed in another tab, so that wasn’t done. Check it first."/>
    }
  </div>
}
