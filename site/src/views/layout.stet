// The frame around every screen.
import icons { Icon }
import router
import widgets/tooltips

pub view Layout(children: view()) {
  live section = router.segments().first() else ""

  <div class="shell">
    <header class="masthead">
      <a class="brand" href="/"><Icon name={icons.clapperboard}/>"Crew Holds Book"</a>
      <nav>
        <a href="/" aria-current={if @section == "" { "page" }}>
          <Icon name={icons.chart_gantt}/>"Board"
        </a>
      </nav>
    </header>
    <main>children()</main>
    <tooltips.Tooltips/>
  </div>
}
