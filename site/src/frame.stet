import icons { Icon }
import widgets/dialog
import ./controls { Problem }
import ./saving { Clash }
import ./skarra { site_name }

pub view Frame(children: view()) {
  <div class="frame light">
    <header class="masthead screen-only">
      <a href="/"><Icon name={icons.fish}/>{site_name}</a>
      <span>"Pen transfer record"</span>
    </header>
    <Warnings/>
    <main>children()</main>
    <dialog.ConfirmDialog/>
  </div>
}

// These can't be dismissed. Stet's own notice of a failed save can, and then doesn't come back.
view Warnings() {
  if not saving.is_unsaved and saving.clash is none { return }

  <div class="warnings screen-only">
    if saving.clash is some(clash) {
      <Problem text="The book was changed in another tab, {consequence(clash)}"/>
    } else {
      <Problem text="The book couldn’t be saved, so print any new record before you leave."/>
    }
  </div>
}

table consequence(clash: Clash) -> Str {
  :overtaken => "so that wasn’t done. Check it first."
  :lost_work => "so that wasn’t done, and this tab’s unsaved work isn’t in it. Check it first."
  :outdated  => "and this tab’s unsaved work isn’t in it. What’s shown here is out of date, so reload the page."
}
