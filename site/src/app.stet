import widgets/tooltips
import ./views/board { Board }

view Page() {
  // Colors are judged as they'd look on paper, so the page stays light.
  <div class="page light">
    <header class="masthead">
      <hgroup>
        <h1>"One Color per Subject"</h1>
        <p>"Eight house colors, and neighbors that every reader can tell apart."</p>
      </hgroup>
    </header>
    <main><Board/></main>
    <tooltips.Tooltips/>
  </div>
}
