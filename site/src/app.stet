import icons { Icon }
import site
import widgets/toasts
import widgets/tooltips
import ./store
import ./views/home { Home }
import ./views/workshop { Workshop }

const config = site.Config { base: "./" }

// The query string chooses the screen, so that any host that serves plain files can serve the page.
view Page(what_if: Int? = none) at "/" {
  <div class="shell">
    <header>
      <a class="brand" href="/"><Icon name={icons.split}/>"What Changes After That"</a>
      <nav>
        <a href="/" aria-current="page"><Icon name={icons.sparkles}/>"What-ifs"</a>
      </nav>
    </header>
    if what_if is some(id) { <Workshop key={id} id={id}/> } else { <Home/> }
    <toasts.ToastList/>
    <tooltips.Tooltips/>
  </div>
}
