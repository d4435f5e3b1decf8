import icons { Icon }
import widgets/dialog
import ./controls { Problem }
import ./office
import ./skarra { site_name }

pub view Frame(children: view()) {
  <div class="frame light">
    <header class="masthead screen-only">
      <a href="/"><Icon name={icons.fish}/>{site_name}</a>
      <span>"Pen transfer record"</span>
    </header>
    if office.was_overtaken {
      <div class="warning screen-only">
        <Problem text="The book was changed in another tab, so that wasn’t done. Check it first."/>
      </div>
    }
    <main>children()</main>
    <dialog.ConfirmDialog/>
  </div>
}
