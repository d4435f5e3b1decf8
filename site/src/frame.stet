import icons { Icon }
import widgets/dialog
import ./skarra { site_name }

pub view Frame(children: view()) {
  <div class="frame light">
    <header class="masthead screen-only">
      <a href="/"><Icon name={icons.fish}/>{site_name}</a>
      <span>"Pen transfer record"</span>
    </header>
    <main>children()</main>
    <dialog.ConfirmDialog/>
  </div>
}
